// Turns a bill into the scenes of a performance. They're all worked out before the curtain rises,
// so going back is only a matter of looking at an earlier one.
import ./bill { Bill, total }
import ./company { Company }
import ./money { pence_per_pound, pence_per_shilling, shillings_per_pound }

pub type Move =
  | overture      // The ring is empty.
  | call          // The grocer calls out a ware.
  | enter         // Its price runs in.
  | mount         // Shillings leap onto the pyramid.
  | climb         // Pennies climb the tower.
  | tumble        // Twelve pennies become a shilling.
  | pose          // Everyone holds still for applause.
  | rule_off      // The pose at the end of a visitor's order, if there's more to come.
  | tremble       // The pose at nineteen and elevenpence.
  | remember      // The customer calls for matches.
  | ladder        // The last penny's climb.
  | grand_tumble  // Twenty shillings become a pound.
  | ovation

// `priced` is how many of the bill's lines have their price written in, counting one that's running
// into the ring during this scene.
pub data Scene { move: Move, priced: Size, before: Company, after: Company }

// Returns how many lines have been called out, counting one that's being called now.
pub fn Scene.called(self) -> Int {
  if @move is :call | :remember { @priced + 1 } else { @priced }
}

// The finale begins as the last penny runs in.
pub fn Scene.is_finale(self) -> Bool { @after.worth() == pence_per_pound }

pub proof fn finale_waits_for_the_matches(scene: Scene, bill: Bill) {
  require is_honest(scene, bill)
  claim scene.is_finale() == (scene.priced == bill.lines.size)

  // Only the last line brings the total to a pound.
  bill.stays_short(scene.priced)
}

// This is what holds of every scene in a show of this bill.
pub spec fn is_honest(scene: Scene, bill: Bill) -> Bool {
  scene.priced <= scene.called() <= bill.lines.size
    and scene.after.worth() == total(bill.lines[..scene.priced])
    and (scene.move == :enter or scene.before.worth() == scene.after.worth())
}

// Everyone has climbed, and there's nothing left to carry.
spec fn is_settled(company: Company) -> Bool {
  company.waiting_shillings == 0
    and company.waiting_pence == 0
    and company.tower < 12
    and company.pyramid < 20
}

// This is what the audience is promised of each move. It doesn't use Company's methods.
spec fn is_as_billed(scene: Scene) -> Bool {
  Scene { move, before, after, .. } = scene
  match move {
    // So every twelve pennies have tumbled before the next ware is called.
    :overture | :call | :pose | :rule_off | :tremble | :remember | :ovation =>
      is_settled(before) and after == before
    :enter => is_settled(before)
      and before == Company { ..after, waiting_shillings: 0, waiting_pence: 0 }
    :mount => after.pyramid > before.pyramid
      and after == Company { ..before, pyramid: after.pyramid, waiting_shillings: 0 }
    // Pennies are left waiting only if the tower is full.
    :climb | :ladder => after.tower > before.tower
      and (after.tower == 12 or after.waiting_pence == 0)
      and after.pyramid == before.pyramid
      and before.waiting_shillings + after.waiting_shillings == 0
    :tumble => before.tower == 12
      and after.tower == 0
      and after.pyramid == before.pyramid + 1
      and before.waiting_shillings + after.waiting_shillings == 0
    :grand_tumble => before == Company { pyramid: 20 } and after == Company { pounds: 1 }
  }
}

spec fn keeps_pace(last: Scene, next: Scene) -> Bool {
  if last.move is :call | :remember {
    next.move == :enter and next.priced == last.priced + 1
  } else {
    next.move != :enter and next.priced == last.priced
  }
}

const finale = [Move.tremble, :remember, :enter, :ladder, :tumble, :grand_tumble, :ovation]

// Returns how many of the finale's moves have been made, counting this scene's.
spec fn finale_moves_made(scene: Scene, bill: Bill) -> Int {
  is_last_line = scene.priced == bill.lines.size
  match scene.move {
    :tremble => 1
    :remember => 2
    :enter if is_last_line => 3
    :ladder => 4
    :tumble if is_last_line => 5
    :grand_tumble => 6
    :ovation => 7
    else => 0
  }
}

pub fn scenes_of(bill: Bill) -> List<Scene> {
  claim terminates
  claim never panics
  claim result.size <= 7 * bill.lines.size + 1

  claim every scene in result { is_honest(scene, bill) }
  claim every scene in result { is_as_billed(scene) }

  // Nobody slips in or out between scenes.
  claim every at in 1..result.size { result[at].before == result[at - 1].after }

  // Each price runs in straight after its ware is called, and only that prices another line.
  claim every at in 1..result.size { keeps_pace(result[at - 1], result[at]) }

  // It begins with an empty ring, and ends with the elephant alone and the whole bill written.
  claim result.size >= 1 and result[0].move == :overture and result[0].priced == 0
  claim result[0].after == Company {}
  claim result[result.size - 1].after == Company { pounds: 1 }
  claim result[result.size - 1].priced == bill.lines.size

  // Only a visitor's order is ruled off, when all of it is up and Mrs Pym has more to add.
  claim every scene in result {
    if scene.move is :pose | :rule_off {
      (scene.move == :rule_off) == (0 < scene.priced and scene.priced == bill.own_lines)
    }
  }

  // It always builds to the same finale, and trembles only at nineteen and elevenpence.
  claim result.size > finale.size
  claim every at, move in finale { result[result.size - finale.size + at].move == move }
  claim every scene in result {
    if scene.move is :tremble | :remember { scene.after == Company { pyramid: 19, tower: 11 } }
  }

  var scene = Scene { move: :overture, priced: 0, before: Company {}, after: Company {} }
  var scenes: List<Scene> = [scene]
  while scene.move != :ovation {
    invariant scenes.size >= 1 and scenes[scenes.size - 1] == scene and can_follow(scene, bill)
    invariant ends_in_finale(scenes, finale_moves_made(scene, bill))
    invariant scenes.size + most_scenes_left(scene, bill) <= 7 * bill.lines.size + 1
    decreases most_scenes_left(scene, bill)

    scene = scene_after(scene, bill)
    scenes.push(scene)
  }

  scenes
}

spec fn ends_in_finale(scenes: [Scene], made: Int) -> Bool {
  0 <= made <= finale.size
    and made < scenes.size
    and every at in 0..made { scenes[scenes.size - made + at].move == finale[at] }
}

// A line takes at most seven scenes: a call, an entrance, a mount, a climb, a tumble, another climb
// and a pose.
spec fn most_scenes_left(scene: Scene, bill: Bill) -> Int {
  7 * (bill.lines.size - scene.priced) + match scene.move {
    :call | :remember => -1
    :enter => 5
    :mount => 4
    :climb | :ladder if scene.after.tower == 12 => 3
    :tumble => 2
    :climb | :ladder | :grand_tumble => 1
    :overture | :pose | :rule_off | :tremble | :ovation => 0
  }
}

// This is what `scene_after` needs to know about the scene before.
spec fn can_follow(scene: Scene, bill: Bill) -> Bool {
  lines_left = bill.lines.size - scene.priced
  is_honest(scene, bill) and is_as_billed(scene) and match scene.move {
    :overture | :pose | :rule_off | :call => lines_left > 1
    :tremble | :remember => lines_left == 1
    :enter => lines_left > 0 or scene.after == Company { pyramid: 19, tower: 11, waiting_pence: 1 }
    :tumble => lines_left > 0 or scene.after == Company { pyramid: 20 }
    :mount | :climb => lines_left > 0
    :ladder => lines_left == 0 and scene.after == Company { pyramid: 19, tower: 12 }
    :grand_tumble | :ovation => lines_left == 0 and scene.after == Company { pounds: 1 }
  }
}

fn scene_after(scene: Scene, bill: Bill) -> Scene {
  proved require can_follow(scene, bill) and scene.move != :ovation
  claim can_follow(result, bill) and result.before == scene.after and keeps_pace(scene, result)
  claim most_scenes_left(result, bill) < most_scenes_left(scene, bill)
  claim if finale_moves_made(result, bill) > 0 {
    finale_moves_made(result, bill) == finale_moves_made(scene, bill) + 1
  }

  claim if result.move is :pose | :rule_off {
    (result.move == :rule_off) == (0 < result.priced and result.priced == bill.own_lines)
  }

  claim if result.move is :tremble | :remember {
    result.after == Company { pyramid: 19, tower: 11 }
  }

  before = scene.after
  move = next_move(scene, bill)
  after = match move {
    :enter => before.joined_by(bill.lines[scene.priced].price)
    :mount => before.with_shillings_up()
    :climb | :ladder => before.with_pence_up()
    :tumble => before.with_pence_carried()
    :grand_tumble => before.with_shillings_carried()
    :overture | :call | :pose | :rule_off | :tremble | :remember | :ovation => before
  }

  Scene {
    move,
    priced: if move == :enter { scene.priced + 1 } else { scene.priced },
    before,
    after,
  }
}

fn next_move(scene: Scene, bill: Bill) -> Move {
  (last, company, lines_left) = (scene.move, scene.after, bill.lines.size - scene.priced)
  if last is :call | :remember { return :enter }
  if company.waiting_shillings > 0 { return :mount }
  if company.tower == pence_per_shilling { return :tumble }
  if company.waiting_pence > 0 {
    return if lines_left == 0 { :ladder } else { :climb }
  }

  if company.pyramid == shillings_per_pound { return :grand_tumble }
  has_posed = last is :overture | :pose | :rule_off | :tremble
  between_acts(lines_left, has_posed, bill.is_ruled_off_after(scene.priced))
}

table between_acts(lines_left: Int, has_posed: Bool, ends_order: Bool) -> Move {
  0 | _     | _     => :ovation
  1 | false | _     => :tremble
  1 | true  | _     => :remember
  _ | false | false => :pose
  _ | false | true  => :rule_off
  _ | true  | _     => :call
}
