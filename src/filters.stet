// Chooses the messages that a command works on.
import cli
import time
import unicode
import ./labels
import ./mbox { Mbox }
import ./notes
import ./reader { Headers }

pub data Filters {
  numbers: List<Numbers> = [],   // choose a message by its number from 1, or a range as N-M
  since: List<time.Date> = [],   // choose those dated on or after DAY, as YYYY-MM-DD
  before: List<time.Date> = [],  // choose those dated before DAY
  people: Phrases = [],          // choose those with TEXT in a From, To, Cc or Bcc header
  subjects: Phrases = [],        // choose those with TEXT in the Subject
  names: Phrases = [],           // choose those with TEXT in the name of any part
}

pub Filters is cli.Cli {
  numbers as "--message N",
  since as "--since DAY",
  before as "--before DAY",
  people as "--person TEXT",
  subjects as "--subject TEXT",
  names as "--name TEXT"
}

pub type Phrases = List<cli.AnyText> where it.all(phrase => phrase.text() != ""), "can't be empty"

pub data Numbers { first: Int, last: Int } where 1 <= first <= last

pub Numbers is Shown {
  fn text(self) -> Text { "{@first}-{@last}" }
}

pub Numbers is FromText {
  misfit = "has to be N or N-M, from 1 and not backward"

  fn read(text: Str) -> Numbers? {
    (start, end) = text.cut('-')
    (low, high) = (try significant_digits(start), try significant_digits(end else start))
    if (low.size, low) > (high.size, high) { return none }

    // A number that's too large for an Int is past the end of any mailbox, as the largest Int is.
    Numbers {
      first: low.parse_digits(10) else Int.max_value(),
      last: high.parse_digits(10) else Int.max_value(),
    }
  }
}

// Returns none unless `text` is a number above 0.
fn significant_digits(text: Str) -> Str? {
  digits = text.trim_start_chars("0")
  if digits.is_empty() or not digits.bytes.all(byte => byte.is_digit()) { none } else { digits }
}

// Says of each message whether it's chosen. It reads only those that it has to.
pub fn Filters.choose(self, mailbox: Mbox) -> List<Bool> {
  claim if succeeds { result.size == mailbox.message_count() }

  // The numbers decide alone if they're the only filter, and no other filter can overrule them.
  claim if succeeds {
    every index, is_chosen in result { agrees_with_numbers(self, index + 1, is_chosen) }
  }

  // What a folder holds can't matter.
  claim never uses files except [Mbox.message]

  looks_inside = @needs_headers() or not @names.is_empty()
  var chosen = List<Bool>()
  for index in 0..mailbox.message_count() {
    chosen.push(
      @allows_number(index + 1) and (not looks_inside or @allows_message(mailbox.message(index)))
    )
  }

  chosen
}

spec fn agrees_with_numbers(filters: Filters, number: Int, is_chosen: Bool) -> Bool {
  is_in_range = filters.numbers.is_empty()
    or any range in filters.numbers { range.first <= number and number <= range.last }

  if filters == (Filters { numbers: filters.numbers }) {
    is_chosen == is_in_range
  } else {
    is_in_range or not is_chosen
  }
}

fn Filters.needs_headers(self) -> Bool {
  not (@since.is_empty() and @before.is_empty() and @people.is_empty() and @subjects.is_empty())
}

fn Filters.allows_number(self, number: Int) -> Bool {
  meets(@numbers, range => range.first <= number <= range.last)
}

// The names come last, since finding them means parsing the whole message.
fn Filters.allows_message(self, message: [u8]) -> Bool {
  skeleton = notes.skeleton_of(message)
  @allows_headers(labels.headers_of(skeleton))
    and (@names.is_empty() or @allows_names(labels.names_in(skeleton)))
}

fn Filters.allows_headers(self, headers: Headers) -> Bool {
  // Mail of unknown age is never taken for old or new.
  claim if result and headers.day is none { @since.is_empty() and @before.is_empty() }

  meets(@since, since => headers.day is some(day) and since <= day)
    and meets(@before, before => headers.day is some(day) and day < before)
    and meets(@people, phrase => headers.people.any(person => mentions(person, phrase)))
    and meets(@subjects, phrase => mentions(headers.subject, phrase))
}

// `--before` and `--since` split dated mail at the start of their day, with none in both or
// neither.
pub proof fn a_day_splits_dated_mail(headers: Headers, day: time.Date) {
  claim if headers.day is some(written) {
    Filters { before: [day] }.allows_headers(headers) == written.is_before(day)
      and Filters { since: [day] }.allows_headers(headers) != written.is_before(day)
  }
}

fn Filters.allows_names(self, names: [Text]) -> Bool {
  meets(@names, phrase => names.any(name => mentions(name, phrase)))
}

// A kind of filter is met if it wasn't given, or by any of its values.
fn meets<T>(values: [T], is_met: fn(T) -> Bool) -> Bool { values.is_empty() or values.any(is_met) }

fn mentions(text: Str, phrase: cli.AnyText) -> Bool {
  comparable(text).contains(comparable(phrase.text()))
}

// This is Unicode's caseless form, with accents joined on, so that "cafe" isn't found in "café".
fn comparable(text: Str) -> Text { unicode.nfc(unicode.fold_full(unicode.nfd(text))) }
