// Finds all that a line declares, and what it only talks of.
import ./capo_reader
import ./mentions
import ./meter_reader
import ./retuned_strings
import ./setup { Declaration }
import ./split
import ./tuning_reader

pub fn in_line(typed: Str) -> List<Declaration> {
  line = meter_reader.with_meters_closed_up(typed)
  words = split.into_keywords(line)
  listed = read_list(line, words)
  named = listed?.tuning else tuning_reader.find(line, words)
  meter = listed?.meter else meter_reader.find(line, words)
  doubt = find_passed_over(listed?.text else line, named)
  [named, doubt, capo_reader.find(line), meter].filter_map(found => found)
}

// True if the line sets a tuning, a capo or a time signature, and doesn't just talk of one.
pub fn has_any(line: Str) -> Bool { in_line(line).any(found => found is not :unclear(_)) }

pub fn has_tuning(line: Str) -> Bool { in_line(line).any(found => found is :tuning(_)) }

// Looks among the rest of a line's text for a tuning that isn't followed.
fn find_passed_over(line: Str, named: Declaration?) -> Declaration? {
  match named {
    none if not mentions.tunings_in(line).is_empty() => :unclear("tuning")
    none if mentions.speaks_of_retuning(line) => :unclear("tuning")
    none if retuned_strings.go_beyond(line, none) => :unclear("tuning")
    some(:tuning(declared)) if retuned_strings.go_beyond(line, declared) => :rivaled(declared)
    some(:tuning(declared))
      if mentions.tunings_in(tuning_reader.unread_text(line))
        .any(other => other.pitches != declared.pitches) => :rivaled(declared)
    else => none
  }
}

// `text` is the part of the line that gives the tuning.
data Listed { text: Text, tuning: Declaration, meter: Declaration? }

// Reads a line such as "6/8, Drop D, capo 2", whose tuning means what it would alone.
fn read_list(line: Str, words: [Text]) -> Listed? {
  if not (words.has("capo") or line.has('/')) or tuning_reader.is_quoted(line) { return none }

  // The tuning may have commas of its own, so it's whatever lies between the other items.
  items = line.split(',').filter(item => not split.into_keywords(item).is_empty())
  first = try items.find_where(item => setting_in(item) is none)
  last = try items.find_last_where(item => setting_in(item) is none)
  settings = (items[..first] + items[last + 1..]).filter_map(item => setting_in(item))
  meters = settings.filter(setting => setting is :meter(_))
  if settings.is_empty() or meters.size > 1 or settings.size - meters.size > 1 { return none }

  text = items[first..last + 1].join(",")
  if not tuning_reader.is_about_tuning_alone(text) { return none }

  named = try tuning_reader.find(text, split.into_keywords(text))
  Listed { text, tuning: named, meter: if named is :tuning(_) { meters.first() } else { none } }
}

// Reads text that declares a capo or a time signature, and says nothing more.
fn setting_in(item: Str) -> Declaration? {
  words = split.into_keywords(item)
  found = try (capo_reader.find(item) else meter_reader.find(item.trim(), words))
  is_plain = words.all(word => match found {
    :capo(fret) => capo_reader.goes_with(word, fret)
    :meter(meter) => word == meter.text() or meter_reader.meter_words.has(word)
    else => false
  })

  if is_plain { found } else { none }
}
