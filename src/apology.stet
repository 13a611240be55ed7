// Works out what a typed apology names. A plain one names every item. For any other this is a
// guess, which Martin checks, and wording that isn't recognized ends the list.
import ./things { Thing }
import ./words { Word, ends_phrase, is_name }

// The name comes after an apology, and before any word that sets things aside. The sentence has no
// question mark, unless it also asks to talk.
spec fn apologizes_for(sentence: [Word], thing: Thing) -> Bool {
  (sentence.has(:question) or not sentence.has(:question_mark)) and any at, word in sentence {
    word == :name(thing) and sentence[..at].has(:apology) and not sentence[..at].has(:exception)
  }
}

pub spec fn has_apology_for(line: [Word], thing: Thing) -> Bool {
  any sentence in line.split_where(word => word == :stop) { apologizes_for(sentence, thing) }
}

pub fn named_by(line: [Word]) -> List<Thing> {
  claim every thing in result { has_apology_for(line, thing) }

  named = line.split_where(word => word == :stop).flat_map(named_by_sentence)
  Thing.all.filter(thing => named.has(thing))
}

// The names of one sentence. They're unsure until their list is finished, since they may turn out
// to start a remark, as in "sorry about the taxi, the lasagna and the rug were great".
type NameList { is_open: Bool = false, sure: List<Thing> = [], unsure: Unsure = Unsure {} }
type Unsure { names: List<Thing> = [], may_be_praise: Bool = false }

// One that's already open carries on, as in "sorry taxi, fern, sorry rug".
fn NameList.open(edit self) { @is_open = true }

fn NameList.grow(edit self, item: [Word]) {
  @unsure.names += names_in(item)
  if could_praise(item) { @unsure.may_be_praise = true }
}

// It stays open, since more items may follow.
fn NameList.finish(edit self) { @sure += replace(edit @unsure, Unsure {}).names }

fn NameList.drop(edit self) {
  @is_open = false
  @unsure = Unsure {}
}

fn named_by_sentence(sentence: [Word]) -> List<Thing> {
  claim every thing in result { apologizes_for(sentence, thing) }

  if sentence.has(:question_mark) and not ends_by_asking_to_talk(sentence) { return [] }

  meant = before_exception(sentence)
  var list = NameList {}, start = 0
  while start < meant.size {
    invariant if list.is_open {
      any at, word in meant { at < start and word == :apology }
    }

    invariant every thing in list.sure { apologizes_for(sentence, thing) }
    invariant every thing in list.unsure.names { apologizes_for(sentence, thing) }

    phrase = first_phrase(meant[start..])
    end = start + phrase.size
    first_name = phrase.find_where(is_name) else phrase.size
    if opens_apology(phrase[..first_name], starts_sentence: start == 0) {
      list.hear_apology(phrase[first_name..])
    } else if list.is_open and is_list_item(phrase) {
      list.hear_item(phrase, before: meant[..start], after: meant[end..])
    } else {
      list.drop()
    }

    // A negation may reach past its phrase, as in "I am not, in fact, sorry".
    if not list.is_open and phrase.has(:negation) { break }
    start = end + 1
  }

  // The end of the sentence finishes a list too.
  if meant.size == sentence.size and not list.unsure.may_be_praise { list.finish() }
  list.sure
}

// The object is the apology's phrase from its first name on. That name counts whatever follows it.
fn NameList.hear_apology(edit self, object: [Word]) {
  @sure += names_in(object.first_items(1))
  can_lead_list = is_list_item(object) or object is [_, :other]  // as in "the taxi fare"
  if can_lead_list {
    @open()
    if object.count(is_name) > 1 { @grow(object) }
  } else {
    @drop()
  }
}

fn NameList.hear_item(edit self, item: [Word], before: [Word], after: [Word]) {
  if not item.any(is_name) { return }

  // The first name needn't be in the apology's phrase, as in "sorry, Martin, about the taxi".
  is_first = @sure.is_empty() and @unsure.names.is_empty() and has_own_preposition(item)
  is_last = finishes_list(before, after, has_commas: not @unsure.names.is_empty())
  @grow(item)
  if is_first or is_last { @finish() }
}

fn first_phrase(rest: [Word]) -> [Word] { rest[..rest.find_where(ends_phrase) else rest.size] }

// The item between these words finishes its list if it follows the last "and". But ", and" may
// start a new remark, unless the list already has commas.
fn finishes_list(before: [Word], after: [Word], has_commas: Bool) -> Bool {
  before.last() == :conjunction
    and after.first() != :conjunction
    and (has_commas or before.get(before.size - 2) != :pause)
}

fn has_own_preposition(item: [Word]) -> Bool {
  item.first_where(word => word != :filler) == :preposition
}

// "Loving the lasagna" and "a great rug" could, but "the rug" and "for eating the lasagna" can't.
fn could_praise(item: [Word]) -> Bool {
  item.any(word => word is :gerund | :other) and not has_own_preposition(item)
}

// In "sorry for the fern, can we talk about the lamp?", the question mark isn't the apology's.
fn ends_by_asking_to_talk(sentence: [Word]) -> Bool {
  claim if result { sentence.has(:question) }

  pause = sentence.find_last_where(ends_phrase) else return false
  last = sentence[pause + 1..]
  last.first() is some(:auxiliary | :modal) and last.has(:question)
}

// Leaves out the rest of "sorry for the fern, not the lamp", so that the lamp isn't named.
fn before_exception(sentence: [Word]) -> [Word] {
  claim result.size <= sentence.size and result == sentence[..result.size]
  claim not result.has(:exception)

  for at, word in sentence {
    is_refusal = word == :negation and sentence.get(at + 1) is some(next) and can_be_refused(next)
    if is_refusal or word is :exception | :question { return sentence[..at] }
  }

  sentence
}

// Any other "not" may be part of the apology, as in "sorry for not watering the fern".
fn can_be_refused(word: Word) -> Bool { word is :article | :preposition | :apology | :name(_) }

// "I'm so sorry I ate the" does, but "I won't apologize for the" and "you'll be sorry" don't.
fn opens_apology(start: [Word], starts_sentence: Bool) -> Bool {
  claim if result { start.has(:apology) }

  said = start.filter(word => word != :filler)
  verb = said.find_last_where(word => word == :apology) else return false
  leads_to_apology(said[..verb], starts_sentence) and not sets_aside(said[verb..])
}

// "Sorry for the noise not really the" does. But in "sorry I didn't water the", "sorry for not
// watering the" and "sorry not to water the", the "not" is what the apology is for.
fn sets_aside(apology: [Word]) -> Bool {
  at = apology.find(:negation) else return false
  if apology[..at].has(:speaker) { return false }
  match (apology.get(at - 1), apology.get(at + 1)) {
    (some(:preposition), some(:gerund)) | (some(:apology), some(:lead_in)) => false
    else => true
  }
}

// "I'd like to say" does, but "should I say", "I'd say" and "Martin should say" don't.
fn leads_to_apology(lead: [Word], starts_sentence: Bool) -> Bool {
  // A bare "apologize" is a command to the game. After other words, it may be a demand on Martin.
  is_command = starts_sentence and not lead.has(:listener)
  var has_speaker = false
  for at, word in lead {
    fits = match word {
      :speaker | :apology => true
      :listener => at == 0
      :auxiliary => has_speaker
      :modal => has_speaker and lead.get(at + 1) == :wish
      :wish | :lead_in => has_speaker or is_command
      else => false
    }

    if not fits { return false }
    has_speaker = word == :speaker or (has_speaker and word != :apology)
  }

  true
}

// "Your green sweater" and "for not watering the fern" are, but "I liked the lasagna" isn't.
fn is_list_item(phrase: [Word]) -> Bool {
  for at, word in phrase {
    previous = phrase.get(at - 1)
    next = phrase.get(at + 1)
    fits = match word {
      :name(_) | :article | :preposition | :apology | :filler | :listener => true
      :negation => next == :gerund
      :gerund => next is some(:article | :name(_))
      :other => previous == :article and next is some(:name(_))
      else => false
    }

    if not fits { return false }
  }

  true
}

fn names_in(phrase: [Word]) -> List<Thing> {
  claim every thing in result { phrase.has(:name(thing)) }

  phrase.filter_map(word => if word is :name(thing) { thing } else { none })
}
