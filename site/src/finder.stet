// What Find or add a child offers for a name. Enter takes the first offer, and the answers that are
// typed next go on that child's paper.
import text_search
import unicode
import ./lists { positions }
import ./quiz { Quiz }
import ./spelling { key_of }

pub type Offer = child(Size) | add(Text)

pub fn offers_for(quiz: Quiz, typed: Str) -> List<Offer> {
  spec is_listed = any child in quiz.children { key_of(child.name) == key_of(typed) }
  claim not is_listed
    or (result.first() is some(:child(at))
      and at < quiz.children.size
      and key_of(quiz.children[at].name) == key_of(typed))

  // Add is offered, last, just when something is typed and nobody has that name.
  claim is_listed or typed.is_empty() or result.last() == Offer.add(typed)
  claim every at, offer in result {
    offer is :child(_) or (not is_listed and not typed.is_empty() and at == result.size - 1)
  }

  wanted = Spelling(typed)
  names = quiz.children.map(child => Spelling(child.name))
  found = positions(names.size)
    .filter(at => names[at].plain.contains(wanted.plain))
    .sorted_by(at => names[at].rank_for(wanted))
    .map(at => Offer.child(at))
  if typed.is_empty() or quiz.namesake(typed) is not none { return found }
  found + [Offer.add(typed)]
}

// A name without its capitals and extra spaces, and then without its accents too.
type Spelling { exact: Text, plain: Text }

fn Spelling.new(name: Str) -> Spelling {
  exact = key_of(name)
  Spelling { exact, plain: text_search.fold(exact) }
}

// The lowest comes first. Last of all, a name that begins with what's typed wins, so that Enter on
// "an" finds Ann and not Hassan.
fn Spelling.rank_for(self, wanted: Spelling) -> (Bool, Size, Bool, Bool) {
  claim result.0 == (@exact != wanted.exact)

  (
    @exact != wanted.exact,
    @accents_lacking(wanted),
    @plain != wanted.plain,
    not @plain.starts_with(wanted.plain),
  )
}

// An accent has to be on the letter that it was typed on, so "Zoë" doesn't favour Zoe Brontë.
fn Spelling.accents_lacking(self, wanted: Spelling) -> Size {
  (own, typed) = (@accents(), wanted.accents())
  var fewest = typed.size
  for start in 0..@plain.size {
    if @plain.bytes[start..].starts_with(wanted.plain) {
      fewest = min(fewest, typed.count(((at, accent)) => not own.has((start + at, accent))))
    }
  }

  fewest
}

// Each accent, after its letter's place in `plain`. A letter such as ø is its own accent.
fn Spelling.accents(self) -> List<(Int, Char)> {
  var accents = List<(Int, Char)>(), at = 0
  for letter in unicode.graphemes(@exact) {
    plain = text_search.fold(letter)
    for c in unicode.nfd(letter).chars {
      if unicode.is_word_char(c) and not unicode.nfd(plain).contains("{c}") {
        accents.push((at, c))
      }
    }

    at += plain.size
  }

  accents
}
