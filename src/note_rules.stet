// The rules that say which of an application's notes are stripped, and what's masked in its
// segments.
import json { Json }
import ./container { Note }
import ./masking { are_prefixes }

// A name that a note's entry has room for. A rule with any other would never match, and would
// leave a secret in place without telling anyone.
pub type Owner = Text
  where 1 <= it.size <= 32 and not it.has(0), "must have 1 to 32 bytes, and no NUL"

// With no `*` in a prefix, masking can't make a new match.
pub type Prefix = Text
  where 3 <= it.size <= 100 and not it.has(0) and not it.has('*'),
    "must have 3 to 100 bytes, and no NUL or *"

// A rule with a mask matches no note. In any other, a part that's left out matches any note.
pub data Rule { owner: Owner? = none, note_type: u32? = none, mask: Prefix? = none }
  where (owner is not none or note_type is not none) == (mask is none),
    "needs an owner, a type or both, or else just a mask"

pub Rule is Json { note_type as "type" }

pub type Rules = List<Rule> where it.size <= 200, "can't have more than 200 rules"

pub spec fn is_forbidden(rules: [Rule], note: Note) -> Bool {
  any rule in rules {
    rule.mask is none
      and (if rule.owner is some(owner) { owner.bytes == note.owner })
      and (if rule.note_type is some(note_type) { note_type == note.note_type })
  }
}

pub fn must_strip(rules: [Rule], note: Note) -> Bool {
  claim result == is_forbidden(rules, note)

  rules.any(rule => rule.matches(note))
}

fn Rule.matches(self, note: Note) -> Bool {
  if @mask is not none { return false }
  if @note_type is some(note_type) and note_type != note.note_type { return false }
  if @owner is some(owner) and owner.bytes != note.owner { return false }
  true
}

pub spec fn prefixes_in(rules: [Rule]) -> [List<u8>] {
  claim every rule in rules {
    if rule.mask is some(mask) {
      any prefix in result { prefix == mask.bytes }
    }
  }

  claim every prefix in result {
    any rule in rules { rule.mask is some(mask) and mask.bytes == prefix }
  }

  last = rules.last() else return []
  earlier = prefixes_in(rules[..rules.size - 1])
  if last.mask is some(mask) { earlier + [mask.bytes] } else { earlier }
}

pub fn has_masks(rules: [Rule]) -> Bool {
  claim result == not prefixes_in(rules).is_empty()

  rules.any(rule => rule.mask is not none)
}

pub fn mask_prefixes(rules: [Rule]) -> List<List<u8>> {
  claim result == prefixes_in(rules) and are_prefixes(result)

  rules.filter_map(rule => rule.mask.map(prefix => copy prefix.bytes))
}
