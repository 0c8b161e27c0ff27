// The page's state, and all that follows from it. The documents may be confidential, so they're
// kept for this tab alone: they outlast a reload, and go when it's closed.
import storage
import ./boilerplate { Boilerplate }
import ./corpus { Corpus }
import ./documents { Document, Pile, Sample }
import ./matching { Pattern }
import ./reading { Reading }
import ./report { Outcome, Report }
import ./samples
import ./settings { Settings }
import ./suggestions { suggest }
import ./words { wording }

live saved_pile = storage.slot("pile", pile_of_memos(), area: :session)
live saved_settings = storage.slot("settings", Settings {}, area: :session)
live saved_list = storage.slot("boilerplate", Boilerplate(), area: :session)

pub live pile = @saved_pile.value
pub live is_pile_unsaved = @saved_pile.has_failed
pub live settings = @saved_settings.value
pub live passages = @saved_list.value.passages
pub live is_ignoring = @saved_list.value.is_on and not @passages.is_empty()
pub live is_list_unsaved = @saved_list.has_failed

// This is a value of its own so that choosing which version stays doesn't read the pile again.
live in_pile = @pile.documents
live readings = @in_pile.map(document => Reading(document))
live patterns = @passages.map(passage => Pattern(wording(passage)))

// For each passage, how many documents have it, even while the switch is off.
pub live holder_counts = @patterns.map(pattern => @readings.count(it => pattern.is_in(it.wording)))

pub live suggested = suggest(@readings, @patterns)

// This is a value of its own so that the other settings don't make the corpus again.
live phrase_length = @settings.phrase_length
live cut_up = Corpus(@readings, if @is_ignoring { @patterns } else { [] }, @phrase_length)

pub live findings = Report(@cut_up, @settings.banding, @settings.draw, @settings.threshold)
pub live pairs = @findings.pairs()

// The pair to start with: the most alike of those that were missed, or else the most alike of all.
pub live most_telling = @pairs.max_by(pair => (pair.outcome == :missed, pair.overlap.percent()))

pub fn count(outcome: Outcome) -> Int { @pairs.count(pair => pair.outcome == outcome) }

pub fn set_settings(wanted: Settings) { @saved_settings.set(wanted) }

// The made-up memos that are still in the pile, and haven't been edited.
pub live memos_left = @pile.documents.filter(document => samples.memos.has(document.sample()))

pub fn add(added: [Sample], in_place_of: List<Document> = []) {
  @saved_pile.change(it => it.replace(in_place_of, added))
}

pub fn revise(id: Int, sample: Sample) { @saved_pile.change(it => it.revise(id, sample)) }

pub fn remove(unwanted: [Document]) { @saved_pile.change(it => it.remove(unwanted)) }

pub fn put_back(removed: [Document]) { @saved_pile.change(it => it.put_back(removed)) }

pub fn keep_instead(id: Int) { @saved_pile.change(it => it.choose(id)) }

pub fn forget_choices() { @saved_pile.change(it => it.forget_choices()) }

pub fn list_passage(passage: Text) { @saved_list.change(it => it.add(passage)) }

pub fn unlist_passage(passage: Text) { @saved_list.change(it => it.remove(passage)) }

pub fn switch_ignoring(is_on: Bool) { @saved_list.change(it => it.switch(is_on)) }

fn pile_of_memos() -> Pile {
  var memos = Pile()
  memos.add(samples.memos) catch _ { panic("the memos fit in a pile") }
  memos
}
