// A name is made of these, so a test knows its accents without asking the code. Each has a way to
// type it, and its plain letter.
table Letter | typed: Str | plain: Str | accent: Str {
  a          | "a"        | "a"        | ""
  big_a      | "A"        | "a"        | ""
  acute      | "á"        | "a"        | "acute"
  in_two     | "A\u{301}" | "a"        | "acute"
  grave      | "à"        | "a"        | "grave"
  o          | "o"        | "o"        | ""
  slashed    | "Ø"        | "o"        | "slash"
}

type Name = List<Letter> where 1 <= it.size <= 3

fn spelled(name: [Letter]) -> Text { name.map(letter => letter.typed).join("") }

fn plainly(name: [Letter]) -> Text { name.map(letter => letter.plain).join("") }

fn is_same(one: [Letter], other: [Letter]) -> Bool {
  one.map(it => (it.plain, it.accent)) == other.map(it => (it.plain, it.accent))
}

// How many of the typed accents the name lacks, where it matches best. None means no match.
fn lacking(name: [Letter], typed: [Letter]) -> Int? {
  positions(max(0, name.size - typed.size + 1))
    .filter(start => plainly(name[start..start + typed.size]) == plainly(typed))
    .map(start => positions(typed.size).count(at => {
      typed[at].accent != "" and typed[at].accent != name[start + at].accent
    }))
    .min()
}

test "the exact name is first, then those with the typed accents, and the rest keep their order" (
  listed: List<Name>,
  typed: Name,
) {
  var names = List<Name>()
  for name in listed {
    if not names.any(other => is_same(other, name)) { names.push(name) }
  }

  var expected = positions(names.size)
    .filter(at => lacking(names[at], typed) is not none)
    .sorted_by(at => not plainly(names[at]).starts_with(plainly(typed)))
    .sorted_by(at => plainly(names[at]) != plainly(typed))
    .sorted_by(at => lacking(names[at], typed) else panic("it matches"))
    .sorted_by(at => not is_same(names[at], typed))
    .map(at => Offer.child(at))
  if not names.any(name => is_same(name, typed)) { expected.push(:add(spelled(typed))) }
  expect offers_for(Quiz("Quiz", names.map(name => spelled(name)), 1), spelled(typed)) == expected
}

fn order_for(typed: Str, listed: Str) -> Text {
  names = listed.split(',').list().map(name => "{name}")
  offers_for(Quiz("Quiz", names, 1), typed)
    .map(offer => if offer is :child(at) { names[at] } else { "Add" })
    .join(",")
}

test order_for {
  "Zoë", "Zoe Brontë,Zoe,Ann Zoë"            => "Ann Zoë,Zoe,Zoe Brontë,Add"
  "Nguyê", "Nguyen An,Nguyễn An"             => "Nguyễn An,Nguyen An,Add"
  "Hưng", "Hung Le,Hùng Le,Hưng Le"          => "Hưng Le,Hung Le,Hùng Le,Add"
  "Strauß Zoë", "Strauss Zoe A,Strauß Zoë B" => "Strauß Zoë B,Strauss Zoe A,Add"
  "O’", "O'Neil,O’Brien"                     => "O'Neil,O’Brien,Add"
  "", "Seán,Sean"                            => "Seán,Sean"
}
