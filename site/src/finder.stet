// What Find or add a child offers for a name. Enter takes the first offer, and the answers that are
// typed next go on that child's paper.
import text_search
import ./lists { positions }
import ./namesakes { key_of }
import ./quiz { Quiz }

pub type Offer = child(Size) | add(Text)

// Names that begin with what's typed come first, so that Enter on "an" finds Ann and not Hassan.
pub fn offers_for(quiz: Quiz, typed: Str) -> List<Offer> {
  spec is_listed = any child in quiz.children { key_of(child.name) == key_of(typed) }
  claim not is_listed
    or (result.first() is some(:child(at))
      and at < quiz.children.size
      and key_of(quiz.children[at].name) == key_of(typed))

  // Add is offered, last, just when nobody has the name.
  claim is_listed or typed.is_empty() or result.last() == Offer.add(typed)
  claim every at, offer in result {
    offer is :child(_) or (not is_listed and at == result.size - 1)
  }

  wanted = text_search.fold(key_of(typed))
  names = quiz.children.map(child => text_search.fold(key_of(child.name)))
  found = positions(names.size)
    .filter(at => names[at].contains(wanted))
    .sorted_by(at => (names[at] != wanted, not names[at].starts_with(wanted)))
    .map(at => Offer.child(at))
  if typed.is_empty() or names.has(wanted) { found } else { found + [Offer.add(typed)] }
}
