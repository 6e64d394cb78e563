// What a person knows a message by, as filters and lists see it.
import unicode
import ./notes
import ./reader { Headers, Reader }

pub fn headers_of(message: [u8]) -> Headers {
  headers = Reader.headers(message[..notes.headers_end(message)])
  Headers {
    day: headers.day,
    sender: tidy(headers.sender),
    subject: tidy(headers.subject),
    people: headers.people.map(person => tidy(person)),
  }
}

// Trims `text`, and leaves one space for each run of white space or control characters.
fn tidy(text: Str) -> Text {
  words = unicode.split_where(text, char => char.is_space() or unicode.category(char) is :control)
  words.filter(word => not word.is_empty()).join(" ")
}
