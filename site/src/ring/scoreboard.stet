import ../lettering/wood_type { WoodType }
import ../rules/company { Company }
import ../rules/money { pence_per_shilling, shillings_per_pound }

const hanging_place = "translate(375 76)"

pub view Ropes() {
  <path class="ropes" transform={hanging_place} d="M-130-80V0M130-80V0"/>
}

// Shows the running total. A column lights up while it holds enough to carry.
pub view Scoreboard(company: Company) {
  <g class="scoreboard" transform={hanging_place}>
    <rect class="board" x="-176" width="352" height="126" rx="10"/>
    <rect class="trim" x="-170" y="6" width="340" height="114" rx="6"/>
    <Column x={-110} name="pounds" count={company.pounds}/>
    <Column
      x={0}
      name="shillings"
      count={company.shillings()}
      is_full={company.shillings() >= shillings_per_pound}
    />
    <Column
      x={110}
      name="pence"
      count={company.pence()}
      is_full={company.pence() >= pence_per_shilling}
    />
  </g>
}

view Column(x: Int, name: Str, count: Int, is_full: Bool = false) {
  <g
    class="column"
    class.full={is_full}
    class.nought={count == 0}
    data-unit={name}
    transform="translate({x})"
  >
    <rect x="-50" y="13" width="100" height="78" rx="5"/>
    <svg x="-48" y="18" width="98" height="70"><WoodType text="{count}"/></svg>
    <text y="112">{name}</text>
  </g>
}
