// Which rows a search leaves in a list, and where it puts the cursor.
import text_search
import unicode { name_key }
import ./entry { Entry }
import ./network { Network, Person }
import ./words

// Whether a row's own name, or its volunteer's, contains `query`. With no search, every row
// matches.
pub fn matches(net: Network, entry: Entry, query: Str?) -> Bool {
  typed = query else return true
  match entry {
    :volunteer(person) => volunteer_matches(net, person, typed)
    :radio(owner, _) =>
      volunteer_matches(net, owner, typed) or text_search.contains(words.entry(net, entry), typed)
    :repeater(id) => text_search.contains(net.repeaters[id].name, typed)
  }
}

fn volunteer_matches(net: Network, person: Person, typed: Str) -> Bool {
  text_search.contains(words.full_name(net.volunteers[person]), typed)
}

// The position that the cursor should move to from `current`, or none if it should stay. A row that
// has just this name comes first. Failing that, a volunteer is likelier to be meant than their
// radio.
pub fn best_match(net: Network, listed: [Entry], current: Entry?, typed: Str) -> Size? {
  if typed.is_empty() { return none }
  if find_named(net, listed, typed) is some(named) { return named }
  some(:radio(owner, _)) = current else return none
  listed.find(:volunteer(owner))
}

fn find_named(net: Network, listed: [Entry], typed: Str) -> Size? {
  // A name's key ignores spaces at its ends, but in a search they count.
  if typed != unicode.trim(typed) { return none }
  key = name_key(typed)
  listed.find_where(entry => name_key(words.entry(net, entry)) == key)
}
