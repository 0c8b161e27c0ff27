// The list of passages that the reporter wants ignored, and its switch.
import json { Json }
import ./words { wording }

pub const max_passages = 20
pub const min_passage_words = 3
pub const max_passage_bytes = 40_000

pub type Refusal = too_long | too_short | already_listed | list_is_full

pub fn Refusal.explain(self) -> Text {
  match self {
    :too_long =>
      "That passage is too long. Cut it to {max_passage_bytes / 1000} KB, or about 6,000 words."
    :too_short => "That passage is too short. It takes at least {min_passage_words} words."
    :already_listed => "A passage with that wording is already listed."
    :list_is_full => "The list holds up to {max_passages} passages. Remove one to make room."
  }
}

// The passages are kept as she gave them.
pub type Boilerplate { pub readonly passages: List<Text> = [], pub readonly is_on: Bool = true }
  where passages.size <= max_passages

pub Boilerplate is Json

pub fn Boilerplate.new() -> Boilerplate { Boilerplate {} }

pub fn Boilerplate.add(edit self, passage: Str) {
  claim succeeds
    == ((old @passages).size < max_passages
      and passage.size <= max_passage_bytes
      and wording(passage).size >= min_passage_words
      and every listed in old @passages { wording(listed) != wording(passage) })
  claim if fails { identical(self, old self) }
  claim if succeeds { @is_on and @passages == old @passages + [passage] }

  if passage.size > max_passage_bytes { fail Refusal.too_long }
  wanted = wording(passage)
  if wanted.size < min_passage_words { fail Refusal.too_short }
  if @passages.any(listed => wording(listed) == wanted) { fail Refusal.already_listed }
  if @passages.size == max_passages { fail Refusal.list_is_full }
  @passages.push(passage)
  @is_on = true
}

pub fn Boilerplate.remove(edit self, passage: Str) {
  claim @passages == (old @passages).filter(listed => listed != passage) and @is_on == old @is_on

  @passages.retain(listed => listed != passage)
}

pub fn Boilerplate.switch(edit self, is_on: Bool) {
  claim @is_on == is_on and @passages == old @passages

  @is_on = is_on
}
