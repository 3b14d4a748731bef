// The rubbish in the river. A seed decides everything about an object.
import random { Rng }
import ./chalk { step }
import ./geometry { Bounds, Point, Pose, heading }

// How an object's bend is shared out along its length.
pub type Form = straight | arc | kink | elbow | fold | curl | wave | zigzag

// The odds say how common a kind is. Its length is in steps, and its bend is in degrees.
pub table Kind | noun: Str | plural: Str | odds: F64 | form: Form | steps: (Int, Int)
    | bend: (Int, Int) {
  nut        | "nut"           | "nuts"           | 3.0 | :straight | (1, 1)   | (0, 0)
  cog        | "cog"           | "cogs"           | 2.0 | :straight | (1, 1)   | (0, 0)
  bolt       | "bolt"          | "bolts"          | 4.0 | :straight | (2, 7)   | (0, 0)
  nail       | "bent nail"     | "bent nails"     | 4.0 | :kink     | (2, 7)   | (20, 150)
  can        | "can"           | "cans"           | 7.0 | :straight | (4, 6)   | (0, 0)
  spark_plug | "spark plug"    | "spark plugs"    | 2.0 | :straight | (6, 7)   | (0, 0)
  wrench     | "wrench"        | "wrenches"       | 9.0 | :arc      | (7, 16)  | (0, 30)
  saw        | "saw blade"     | "saw blades"     | 3.0 | :arc      | (11, 19) | (0, 35)
  fork       | "fork"          | "forks"          | 3.0 | :elbow    | (9, 13)  | (5, 70)
  spring     | "spring"        | "springs"        | 9.0 | :arc      | (7, 15)  | (0, 110)
  chain      | "bike chain"    | "bike chains"    | 6.0 | :wave     | (6, 18)  | (30, 160)
  pipe       | "pipe"          | "pipes"          | 7.0 | :elbow    | (6, 15)  | (25, 120)
  hex_key    | "hex key"       | "hex keys"       | 3.0 | :kink     | (5, 11)  | (75, 105)
  tongs      | "pair of tongs" | "pairs of tongs" | 4.0 | :fold     | (6, 15)  | (105, 165)
  horseshoe  | "horseshoe"     | "horseshoes"     | 3.0 | :arc      | (7, 12)  | (160, 250)
  gear       | "broken gear"   | "broken gears"   | 6.0 | :arc      | (6, 16)  | (50, 160)
  hook       | "hook"          | "hooks"          | 4.0 | :curl     | (7, 14)  | (80, 200)
  crank      | "crank"         | "cranks"         | 3.0 | :zigzag   | (7, 14)  | (35, 100)
  mudguard   | "mudguard"      | "mudguards"      | 4.0 | :arc      | (11, 20) | (25, 95)
  clamp      | "hose clamp"    | "hose clamps"    | 1.5 | :arc      | (6, 15)  | (260, 335)
}

// What an object is made of, or what's left of its paint.
pub type Finish = steel | iron | rust | brass | copper | red | teal | yellow | blue

fn finishes(kind: Kind) -> List<Finish> {
  match kind {
    :can | :mudguard | :saw => [:red, :teal, :yellow, :blue]
    :pipe => [:copper, :copper, :brass, :teal]
    :wrench | :tongs | :crank => [:steel, :steel, :rust, :red]
    :spring => [:steel, :copper, :brass, :red, :blue]
    else => [:steel, :iron, :rust, :brass]
  }
}

// The spine runs through an object from one welding point to the other, with a point at each step.
// It lies level, and is centered on the origin. No other file can make or alter an object, so none
// can be resized or made to measure.
pub type Scrap {
  pub readonly seed: Int,
  pub readonly kind: Kind,
  pub readonly finish: Finish,
  pub readonly spine: List<Point>,
} where spine.size >= 2

pub fn Scrap.new(seed: Int) -> Scrap {
  claim result.seed == seed

  var rng = random.new(seed)
  kind = Kind.all[rng.weighted(Kind.all.map(it => it.odds)) else panic("no kind has any odds")]
  finish = rng.choice(finishes(kind)) else panic("a kind has no finish")
  steps = rng.between(kind.steps.0, kind.steps.1)
  bend = F64(rng.between(kind.bend.0, kind.bend.1))
  turns = shares_of_bend(kind.form, steps - 1, edit rng).map(share => share * bend)
  Scrap { seed, kind, finish, spine: leveled(walk(turns)) }
}

pub fn Scrap.steps(self) -> Int { @spine.size - 1 }

// The point halfway along, where the magnet takes hold.
pub fn Scrap.grip(self) -> Point { @spine[@steps() / 2].toward(@spine[@spine.size / 2], 0.5) }

// Where its spine and its grip lie, once it's put in a pose.
pub fn Scrap.spine_in(self, pose: Pose) -> List<Point> { @spine.map(point => pose.place(point)) }
pub fn Scrap.grip_in(self, pose: Pose) -> Point { pose.place(@grip()) }

// How much of the bend each joint of the spine takes.
fn shares_of_bend(form: Form, joints: Int, edit rng: Rng) -> List<F64> {
  if joints == 0 { return [] }
  somewhere = rng.between(joints / 4, (joints - 1) / 2 + joints / 8)
  match form {
    :straight => List.filled(joints, 0.0)
    :arc => spread(joints, 0, joints)
    :kink => spread(joints, somewhere, somewhere + 1)
    :elbow => spread(joints, somewhere, somewhere + 3)
    :fold => spread(joints, (joints - 1) / 2, joints / 2 + 1)
    :curl => spread(joints, joints - 5, joints)
    :zigzag => zigzag(joints, joints / 4, joints / 4 + rng.between(2, joints / 2))
    :wave => wave(joints, rng.float() * 360.0)
  }
}

fn spread(joints: Int, from: Int, to: Int) -> List<F64> {
  List.filled_by(joints, i => if from <= i < to { 1.0 / F64(to - from) } else { 0.0 })
}

fn zigzag(joints: Int, out: Int, back: Int) -> List<F64> {
  List.filled_by(joints, i => if i == out { 1.0 } else if i == back { -1.0 } else { 0.0 })
}

fn wave(joints: Int, phase: F64) -> List<F64> {
  List.filled_by(joints, i => heading(phase + 270.0 * F64(i) / F64(joints)).y * 1.6 / F64(joints))
}

// Takes a step, and then another after each turn.
fn walk(turns: [F64]) -> List<Point> {
  var points: List<Point> = [Point(0.0, 0.0), Point(step, 0.0)], degrees = 0.0
  for turn in turns {
    degrees += turn
    points.push(points[points.size - 1] + heading(degrees) * step)
  }

  points
}

fn leveled(points: [Point]) -> List<Point> {
  level = Pose { at: Point(0.0, 0.0), degrees: -points[points.size - 1].degrees() }
  turned = points.map(point => level.place(point))
  center = Bounds.around(turned).center()
  turned.map(point => point - center)
}
