// Asks Python's mailbox and email modules what mail is made of. reader.py answers the port, and
// only reports facts. What to do about them is decided in Stet.
import glue
import time

// Where a part lies in its message: its headers, the blank line after them, and its body.
pub data Span { headers: Size, blank: Size, body: Size, end: Size }
  where headers <= blank <= body <= end

pub data Part {
  media_type: Text,                    // in lower case, such as "image/png"
  later_types: List<Text> = [],        // those in any Content-Type headers after the first
  parent_type: Text = "",              // the media type of the part that holds it, if any does
  is_marked_attachment: Bool = false,  // by its Content-Disposition
  name: Text = "",
  type_name: Text = "",              // the name in its Content-Type, which may be another
  // A link may spell these three in any charset, so they're given in UTF-8 and in the sender's
  // bytes.
  other_names: List<List<u8>> = [],  // each other way to read either name
  content_ids: List<List<u8>> = [],  // each way to read its Content-ID, without angle brackets
  locations: List<List<u8>> = [],    // each way to read its Content-Location
  transfer_encoding: Text = "7bit",  // in lower case
  content: List<u8> = [],            // the decoded body
  // For text, XHTML or SVG, its words with ASCII in lower case. If they have HTML or URL escapes,
  // they're given twice: as written, and with the escapes undone.
  text: Text = "",
  // This is none for a part that holds others, and for one whose bytes can't be pointed to.
  span: Span? = none,
  container_span: Span? = none,  // the span of a part that holds others, which lie in its body
}

pub data Outline {
  // These are in the message's order, with each container before what it holds. If there are no
  // defects, the parts of encoded forwards then come again, decoded, with no span or parent.
  parts: List<Part>,
  defects: List<Text> = [],
}

// A message's own headers, decoded. One that's missing is empty.
pub data Headers {
  day: time.Date? = none,  // as written, whatever the time zone
  sender: Text = "",
  subject: Text = "",
  people: List<Text> = [],  // every From, To, Cc and Bcc
}

// The two names that a sender can give a part, decoded. One that's missing is empty.
pub data PartNames { filename: Text = "", type_name: Text = "" }

pub data Names {
  parts: List<PartNames>,  // those in forwards too
  moved: List<PartNames>,  // for each body that was taken out, those of the part that it was in
}

// Where a message lies in its mailbox, without the blank line that follows it.
pub data Extent { start: Size, end: Size } where start <= end

pub port Reader {
  // Python can't open any file, so it calls `read` with an offset and the most bytes that it wants.
  find_messages(read: fn(Size, Size) -> List<u8> fails glue.Stopped) readonly -> List<Extent>

  // `message` begins with its "From " line.
  outline(message: [u8]) readonly -> Outline fails glue.LibraryError

  // This works on any message, however defective. It needs none of the body.
  headers(message: [u8]) readonly -> Headers

  // So does this. `stretches` is what's left of the message before, between and after any bodies
  // that were taken out of it.
  names(stretches: [List<u8>]) readonly -> Names
}
