import ./chain { HidingPlace, Push, Stop }
import ./drawings { after, drawn, few_words }

fn plan_for(street: Scene, stops: [Stop]) -> Plan? {
  legs = try legs_of(Chain { board: street.board, start: street.spot, stops: copy stops })
  find(street, legs, few_words())
}

fn hide(x: Int, y: Int, vowel: Vowel = :a, push: Push? = none) -> Stop {
  :hide(HidingPlace { spot: Spot { x, y }, vowel, push })
}

fn gate(x: Int, y: Int) -> Stop { :gate(Spot { x, y }) }

test "she waits in a word until the proofreader has gone by" {
  street = drawn(["....C.T............", "@.................$", ".----------------<."])
  expect plan_for(street, [gate(18, 1)]) is none
  found = plan_for(street, [hide(5, 0), gate(18, 1)]) else panic("no plan")
  expect found.moves.has(:wait) and found.end.outcome == :escaped
  expect found.end.proofreaders[0].memory.size == 1
}

test "a plan opens the cage, makes the push and changes disguise" {
  street = drawn(["@O...", "...t.", ".C..$"])
  push = Push { from: Spot { x: 3, y: 0 }, direction: :down, steps: 1 }
  found = plan_for(street, [:cage(Spot { x: 1, y: 0 }), hide(2, 2, :o, push), gate(4, 2)])
    else panic("no plan")
  expect found.end.outcome == :escaped and found.end.worn == :o
  expect found.end.board.at(Spot { x: 3, y: 2 }) == :loose('T')
}

test "there's no plan if letters block the street" {
  expect plan_for(drawn(["@T$"]), [gate(2, 0)]) is none
}

test "moves that are refused, get her caught or raise suspicion don't count" {
  watched = after(drawn(["@O.......", "C.T.----<"]), ">v..")
  expect unnoticed_after(watched, [:wait, :wait], few_words()) is not none
  expect unnoticed_after(watched, [each(Move.wear(:o), :step(:up), :step(:down))], few_words())
    is none
}
