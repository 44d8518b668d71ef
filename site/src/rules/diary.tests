import json
import json
import ./lodge { lodge_plan, measured }
import ./random_play { measured_at_random }
import ./save_format { Save }

fn finished(titles: [Str], gap: Int) -> Game {
  var played = measured(lodge_plan(), titles)
  expect played.move_wardrobe(gap)
  played
}

fn reloaded(notes: Notes) -> Notes {
  text = json.encode(Save.of(Diary { pages: [notes] }))
  json.decode<Save>(text).diary().notes(notes.house)
}

test "the record is the shortest proof, and a guess or a miss doesn't touch it" {
  short = finished(["Hall, west to east", "Library to Study"], 0)
  long = finished(["Hall to Kitchen", "Hall, west to east", "Library to Study"], 0)
  var notes = Notes(:cottage), records = List<(Bool, Int?)>()
  for played in [finished([], 2), finished([], 0), long, short, long, finished([], 2)] {
    notes = notes.recording(played).dealt_again()
    records.push((notes.records.is_found, notes.records.fewest))
  }

  expect records == [(false, none), (true, none), (true, 3), (true, 2), (true, 2), (true, 2)]
}

test "moves that break the rules are left out of a replay" {
  runs: List<Text> = ["Attic to Cellar", "Library to Study", "Library to Hall"]
  played = GameLog { deal: 1, runs, moved: 99 }.replay(Game(lodge_plan(), 1))
  expect played.readings.map(reading => reading.feet) == [23] and played.moved is none
}

test "a game that goes through JSON comes back the same, in any house" (
  house: House,
  deal: u32,
  used: u8,
  choice: u8,
) {
  set_time_limit(120s)
  dealt = house.deal(deal)
  var played = measured_at_random(dealt, Int(used) % (house.allowance + 1), deal)
  var diary = Diary {}

  // Some of these aren't wardrobes, which leaves the game under way.
  _ = played.move_wardrobe(choice % 16)
  expect diary.write(
    Notes { house, current: GameLog { deal } }.recording(played),
    diary.notes(house),
  )
  loaded = reloaded(diary.notes(house)).game()
  expect loaded.deal == deal and loaded.replay(dealt) == played
}

test "the unaided record is the shortest proof that had no hint" {
  short = finished(["Hall, west to east", "Library to Study"], 0)
  long = finished(["Hall to Kitchen", "Hall, west to east", "Library to Study"], 0)
  games = [
    (finished([], 0), false),
    (short, true),
    (long, false),
    (short, true),
    (short, false),
    (long, false),
  ]
  var notes = Notes(:cottage), records = List<Int?>()
  for (played, is_hinted) in games {
    if is_hinted { notes = notes.counting_hint() }
    notes = notes.recording(played).dealt_again()
    records.push(notes.records.fewest_unaided)
  }

  expect records == [none, none, 3, 3, 2, 2]
}

type Deal = u32 where it < 3
type Step = go_to(Deal) | play_again | go_back | measure | ask_for_hint | finish

test "however a house goes from deal to deal, each keeps its game, and Play again finds one to play" (
  steps: List<Step>,
) {
  var notes = Notes(:cottage)
  var deal: u32 = 1, finished_deals = Set<u32>(), taken = Map<u32, Int>(), hinted = Set<u32>()

  // The other deals that are under way, from the one that was left longest ago.
  var waiting = List<u32>()
  for step in steps {
    (before, game, is_finished) = (deal, notes.game(), finished_deals.has(deal))
    match step {
      :go_to(next) => {
        notes = notes.at_deal(next)
        deal = next
      }
      :play_again if is_finished => {
        notes = notes.dealt_again()
        while finished_deals.has(deal) { deal += 1 }
      }
      :go_back if waiting is [first, ..] => {
        notes = notes.at_deal(notes.earlier_deal() else panic("a game is waiting"))
        deal = first
      }
      :measure if not is_finished => {
        notes = Notes { ..notes, current: GameLog { ..game, runs: game.runs + ["in {deal}"] } }
        taken.get_or_insert(deal, 0) += 1
      }
      :ask_for_hint if not is_finished => {
        notes = notes.counting_hint()
        _ = hinted.add(deal)
      }
      :finish if not is_finished => {
        notes = Notes { ..notes, current: GameLog { ..game, moved: Int(deal) } }
        _ = finished_deals.add(deal)
      }
      else => {}
    }

    if taken.has(before) and not finished_deals.has(before) { waiting.push(before) }
    waiting.retain(other => other != deal)
    notes = reloaded(notes)
    expect notes.deal() == deal and notes.earlier_deal() == waiting.first()
    expect notes.game().moved == if finished_deals.has(deal) { some(Int(deal)) } else { none }
    expect notes.game().runs == List.filled_by(taken.get(deal) else 0, _ => "in {deal}")
    expect notes.game().is_unaided() == not hinted.has(deal)
  }
}

test "a game whose hints weren't counted still can't be unaided after it has been set aside" {
  current = GameLog { deal: 1, runs: ["Hall, west to east"], hinted_at: none }
  begun = Notes { house: :cottage, current }
  back = reloaded(begun.at_deal(7)).at_deal(1)
  expect back == begun and back.game().hinted_at is none
}

test "nothing is set aside for a deal that wasn't begun" {
  notes = Notes(:cottage).recording(finished(["Hall, west to east"], 0))
  expect notes.dealt_again().at_deal(7).set_aside
    == [GameLog { deal: 1, runs: ["Hall, west to east"], moved: 0 }]
}

test "the deal after the last is the first" {
  expect Notes(:cottage).at_deal(4_294_967_295).dealt_again().deal() == 0
}
