// Who is in the ring, and the moves that rearrange them.
import ./money { Price, pence_per_pound, pence_per_shilling, shillings_per_pound }

pub data Company {
  pounds: Int = 0,
  // The shillings in the pyramid, and the pennies in the tower.
  pyramid: Int = 0,
  tower: Int = 0,
  // Those who have run in, and are waiting on the sawdust for their turn.
  waiting_shillings: Int = 0,
  waiting_pence: Int = 0,
}
  where 0 <= pounds <= 1
    and 0 <= pyramid <= shillings_per_pound
    and 0 <= tower <= pence_per_shilling
    and 0 <= waiting_shillings < shillings_per_pound
    and 0 <= waiting_pence < pence_per_shilling

pub fn Company.shillings(self) -> Int { @pyramid + @waiting_shillings }

pub fn Company.pence(self) -> Int { @tower + @waiting_pence }

pub fn Company.worth(self) -> Int {
  @pounds * pence_per_pound + @shillings() * pence_per_shilling + @pence()
}

pub fn Company.joined_by(self, price: Price) -> Company {
  proved require @waiting_shillings == 0 and @waiting_pence == 0
  claim result.worth() == @worth() + price

  Company {
    ..self,
    waiting_shillings: price / pence_per_shilling,
    waiting_pence: price % pence_per_shilling,
  }
}

pub fn Company.with_shillings_up(self) -> Company {
  proved require @shillings() <= shillings_per_pound
  claim result.worth() == @worth()

  Company { ..self, pyramid: @shillings(), waiting_shillings: 0 }
}

// The tower holds twelve, so any more wait until those have tumbled.
pub fn Company.with_pence_up(self) -> Company {
  claim result.worth() == @worth()

  climbers = min(@waiting_pence, pence_per_shilling - @tower)
  Company { ..self, tower: @tower + climbers, waiting_pence: @waiting_pence - climbers }
}

pub fn Company.with_pence_carried(self) -> Company {
  proved require @tower == 12 and @pyramid < 20
  claim result.worth() == @worth()

  Company { ..self, tower: 0, pyramid: @pyramid + 1 }
}

pub fn Company.with_shillings_carried(self) -> Company {
  proved require @pyramid == 20 and @pounds == 0
  claim result.worth() == @worth()

  Company { ..self, pyramid: 0, pounds: @pounds + 1 }
}
