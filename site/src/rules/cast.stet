// Says who is on stage at any instant. The page draws one performer for each role that's given
// here.
import ./company { Company }
import ./show { Scene }

// This far through a tumble, the many become one.
pub const flash = 0.56

pub table Troupe    | pence_each: Int {
  pound             | 240
  pyramid           | 12
  tower             | 1
  waiting_shillings | 12
  waiting_pence     | 1
}

// Places in a formation or a queue are numbered from 0.
pub data Role { troupe: Troupe, place: Int }

// An instant of the show. Its `progress` through the scene runs from 0 to 1.
pub data Frame { scene: Scene, progress: F64 } where 0.0 <= progress <= 1.0

pub fn Frame.company(self) -> Company {
  // A tumble starts with the many, and ends with the one.
  claim result == @scene.before or result == @scene.after
  claim if @scene.move is :tumble | :grand_tumble {
    (@progress > 0.0 or result == @scene.before) and (@progress < 1.0 or result == @scene.after)
  }

  has_changed = match @scene.move {
    :enter => true
    :tumble | :grand_tumble => @progress >= flash
    else => false
  }

  if has_changed { @scene.after } else { @scene.before }
}

// The roles are in the order in which they're painted, from the back of the ring to the front.
pub fn Frame.cast(self) -> List<Role> {
  claim never panics
  claim worth(result) == @company().worth()

  // Each column of the board, and of the bill's total, is a count of heads.
  claim heads(result, 240) == @company().pounds
  claim heads(result, 12) == @company().shillings()
  claim heads(result, 1) == @company().pence()

  // Each formation and queue is filled from its first place, with one performer to a place.
  claim every role: Role {
    result.count_of(role) == if 0 <= role.place < strength(@company(), role.troupe) { 1 } else { 0 }
  }

  company = @company()
  var cast = List<Role>()
  add_troupe(edit cast, :pound, company.pounds)
  add_troupe(edit cast, :pyramid, company.pyramid)
  add_troupe(edit cast, :tower, company.tower)
  add_troupe(edit cast, :waiting_shillings, company.waiting_shillings)
  add_troupe(edit cast, :waiting_pence, company.waiting_pence)
  cast
}

fn add_troupe(edit cast: List<Role>, troupe: Troupe, count: Size) {
  claim worth(cast) == worth(old cast) + count * troupe.pence_each
  claim every coin: Int {
    heads(cast, coin) == heads(old cast, coin) + if coin == troupe.pence_each { count } else { 0 }
  }

  claim every role: Role {
    cast.count_of(role)
      == (old cast).count_of(role)
        + if role.troupe == troupe and 0 <= role.place < count { 1 } else { 0 }
  }

  for place in 0..count { cast.push(Role { troupe, place }) }
}

spec fn strength(company: Company, troupe: Troupe) -> Int {
  match troupe {
    :pound => company.pounds
    :pyramid => company.pyramid
    :tower => company.tower
    :waiting_shillings => company.waiting_shillings
    :waiting_pence => company.waiting_pence
  }
}

// Counts the performers who are each worth so many pence.
spec fn heads(cast: [Role], coin: Int) -> Int { cast.count(role => role.troupe.pence_each == coin) }

pub spec fn worth(cast: [Role]) -> Int { cast.sum(role => role.troupe.pence_each) }
