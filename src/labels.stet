// What a person knows a message by, as filters and lists see it. All of it is read from the
// message's skeleton, so that it's the same for a message and its slim copy.
import unicode
import ./notes { Skeleton }
import ./reader { Headers, Reader }

pub data Moved { sent_name: Text, stored_name: Text }

pub fn headers_of(skeleton: Skeleton) -> Headers {
  start = skeleton.stretches[0]
  headers = Reader.headers(start[..notes.headers_end(start)])
  Headers {
    day: headers.day,
    sender: tidy(headers.sender),
    subject: tidy(headers.subject),
    people: headers.people.map(person => tidy(person)),
  }
}

// Returns each name that the sender gave any part, in no set order.
pub fn names_in(skeleton: Skeleton) -> List<Text> {
  var names = List<Text>()
  for part in Reader.names(skeleton.stretches).parts {
    names.extend([tidy(part.filename), tidy(part.type_name)])
  }

  names.filter(name => not name.is_empty())
}

// A note's own line won't do for this, since it cuts a long name short.
pub fn moved_from(skeleton: Skeleton) -> List<Moved> {
  if skeleton.recipes.is_empty() { return [] }
  parts = Reader.names(skeleton.stretches).moved
  List.filled_by(skeleton.recipes.size, at => {
    filename = tidy(parts[at].filename)
    Moved {
      sent_name: if filename.is_empty() { tidy(parts[at].type_name) } else { filename },
      stored_name: tidy(skeleton.recipes[at].file_name),  // A stranger may have written it.
    }
  })
}

// Trims `text`, and leaves one space for each run of white space or control characters.
fn tidy(text: Str) -> Text {
  words = unicode.split_where(text, char => char.is_space() or unicode.category(char) is :control)
  words.filter(word => not word.is_empty()).join(" ")
}
