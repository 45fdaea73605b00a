import test_tabs { css }
import ../rules/playthrough { Manner, random_moves, whole_season }
import ./helpers { open_after }

with test_tabs

test "each kind of barber gets their own ending, with figures that match the web" {
  (manner, title, solved) = each(
    (Manner.mute, "Six closed doors", "1"),
    (Manner.blunt, "The loudspeaker", "12"),
    (Manner.tactful, "The lucky ship", "15"),
  )
  moves = whole_season(manner)
  tab = open_after(moves[..moves.size - 1])
  tab.click("Pack up the scissors")
  expect tab.is_visible(title) and tab.is_visible("Month 6 · Week 24 of 24")
  figures = tab.texts(css(".figures b"))
  expect figures[0] == solved and (figures[1] != "0") == (manner == :blunt)
  expect figures[2..]
    == ["{tab.count(css(".tie.tie-friends"))}", "{tab.count(css(".tie.tie-broken"))}", "0", "0"]
  expect tab.is_visible("“Your chair still squeaks. So do you.”") == (manner == :blunt)
}

test "after landing, a secret can be followed through every telling" {
  tab = open_after(whole_season(:mute))
  tab.type(css("select"), "The ring (Marit)")
  expect tab.texts(css(".trail .name")).join(" ")
    == "Marit Tavi Marit Noor Marit You Tavi Kit Noor Kit Kit Marit"
  expect tab.texts(css(".trail q"))[3]
    == "Someone has lost a wedding ring somewhere aboard for one reason or another."
  expect tab.count(css(".telling")) == 6
  tab.click("Fly again")
  tab.click("Go back")
  expect tab.is_visible("Who's next?")
}

test "the last screen counts each kind of amends" {
  moves = random_moves(1, makes_amends: true)
  (owned_up, delivered) =
    (moves.count(it => it is :own_up(_)), moves.count(it => it is :deliver(_)))
  expect (owned_up, delivered) == (3, 1)
  expect open_after(moves).texts(css(".figures li"))[4..]
    == ["3 times that you owned up", "1 olive branch delivered"]
}
