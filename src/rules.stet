// What NOTES.md means by "signed", for claims to use. It shares no list or helper with choice.stet,
// so that one slip can't change both.
import ./reader { Part }

pub spec fn is_signed_or_encrypted(part: Part) -> Bool {
  is_secured_container(part) or is_smime(part) or is_pgp(part)
}

// RFC 1847
spec fn is_secured_container(part: Part) -> Bool {
  part.media_type == "multipart/signed" or part.media_type == "multipart/encrypted"
}

// RFC 8551, and the x- types that came before it
spec fn is_smime(part: Part) -> Bool {
  part.media_type == "application/pkcs7-mime"
    or part.media_type == "application/pkcs7-signature"
    or part.media_type == "application/x-pkcs7-mime"
    or part.media_type == "application/x-pkcs7-signature"
    or part.name.ends_with_no_case_ascii(".p7m")
    or part.name.ends_with_no_case_ascii(".p7s")
}

// RFC 3156, and the armor of RFC 4880
spec fn is_pgp(part: Part) -> Bool {
  part.media_type == "application/pgp"
    or part.media_type == "application/pgp-encrypted"
    or part.media_type == "application/pgp-signature"
    or shows(part, "-----BEGIN PGP MESSAGE-----")
    or shows(part, "-----BEGIN PGP SIGNED MESSAGE-----")
    or shows(part, "-----BEGIN PGP SIGNATURE-----")
}

spec fn shows(part: Part, line: Str) -> Bool {
  part.content.contains(line) or part.text.contains(line.lower_ascii())
}
