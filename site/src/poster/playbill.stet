// The column of headlines. Its height is what gives the show its length.
import ../lettering/wood_type { WoodType }
import ../rules/bill { Bill, Line }
import ../rules/money
import ../rules/show { Scene }
import ./goods { Goods }
import ./headlines { headlines }

pub view Playbill(bill: Bill, scenes: [Scene]) {
  for at, headline in headlines(bill, scenes) key at {
    <section class="act" style.--length="{headline.length}svh">
      <div class="headline" class.feat={headline.purchase is none}>
        <p class="billing">{headline.lead_in}</p>
        <h2 aria-label={headline.big_words.join(" ")}>
          for words in headline.big_words { <span><WoodType text={words}/></span> }
        </h2>
        if headline.purchase is some(line) { <Purchase line={line}/> }
        <p class="boast">{headline.boast}</p>
      </div>
    </section>
  }
}

view Purchase(line: Line) {
  <svg class="medallion" viewBox="-66 -66 132 132" aria-hidden="true">
    <circle class="lights" r="62"/>
    <circle class="disc" r="55"/>
    <Goods shape={line.item.shape()}/>
  </svg>
  <p class="price" class.dear={line.price >= 3 * money.pence_per_shilling}>
    {money.in_words(line.price)}
  </p>
}
