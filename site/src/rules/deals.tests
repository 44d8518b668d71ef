// A saved game is only a deal's number and some moves, so a change to any plan here would change
// the lengths in somebody's notebook. Don't paste in new values: keep the old deals as they were.
import codec
import sha256
import ./game { Game }
import ./houses { House }
import ./plan { Plan }
import ./tape { all_runs }

pub fn real_plan(take dealt: Game) -> Plan {
  _ = dealt.move_wardrobe(dealt.sketch().wardrobes()[0])
  dealt.revealed() else panic("a wardrobe was moved")
}

// All that a saved move could refer to: each run by its title, and each gap by its position.
fn describe(dealt: Game) -> Text {
  real = real_plan(dealt)
  runs = all_runs(real.sketch).map(run => "{run.title(real.sketch)} {run.span.inside(real.at)}")
  gaps = List.filled_by(
    real.sketch.gaps.size,
    gap => "{real.sketch.gap_name(gap)} {real.sketch.gaps[gap].depth().length(real.at)}",
  )
  "{dealt.allowance}; {runs.sorted().join(", ")}; {gaps.join(", ")}; {real.secret}\n"
}

fn fingerprint(house: House, deals: [Int]) -> Text {
  plans = deals.map(deal => describe(house.deal(deal))).join("")
  codec.hex(sha256.sha256(plans)[..8])
}

table pinned(house: House) -> Str {
  :cottage => "1c175fbb3943bda4"
  :farm    => "f5324ef2c5e6b422"
  :inn     => "e4e54092167448cf"
  :rectory => "266a183bdaec4eda"
  :villa   => "8181b0795bb11054"
  :grange  => "5036a5fe19730aa6"
  :hall    => "ff2708cd74bfd1a7"
  :manor   => "44c09a7c3120049a"
}

test "each house's first hundred deals stay as they are, and so do a few far ones" {
  set_time_limit(300s)
  house = each(House.all)
  deals = List.filled_by(100, n => house.first_deal + n) + [0, 1_000, 65_536, 4_294_967_295]
  expect fingerprint(house, deals) == pinned(house)
}

// A house that has only been looked at isn't saved, so its first deal mustn't move either.
test "each house opens with the same deal" {
  expect House.all.map(house => house.first_deal) == [1, 2, 6, 1, 2, 1, 4, 3]
}

// These are the ones that a change to the deductions once gave new plans.
test "eight later deals of Ravensmoor Hall stay as they are" {
  expect fingerprint(:hall, [763, 881, 966, 1_417, 1_897, 3_209, 3_211, 3_572])
    == "d9b919ba2bf9608a"
}
