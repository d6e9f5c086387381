// The poster's boasts.
import ../rules/bill { Bill, Line }
import ../rules/money
import ../rules/show { Scene }
import ../rules/timeline
import ../rules/wares { Ware }

pub data Headline {
  lead_in: Text,
  big_words: List<Text>,
  boast: Text,
  purchase: Line? = none,
  // It stays up for this much scrolling, which is the length of the scenes that it announces.
  length: Int = 0,
}

pub fn headlines(bill: Bill, scenes: [Scene]) -> List<Headline> {
  var all = List<Headline>()
  for scene in scenes {
    if announce(scene, bill) is some(headline) { all.push(headline) }
    all[all.size - 1].length += timeline.length(scene)
  }

  all
}

fn announce(scene: Scene, bill: Bill) -> Headline? {
  match scene.move {
    :overture => headline(
      "Ladies and gentlemen",
      ["Roll up!", "Add up!"],
      "Mr Tupper will now total an entire bill with his bare hands. Count the company whenever you please: it is never a penny out.",
    )
    :call => ware_headline(bill.lines[scene.priced], scene.priced)
    :tumble if scene.is_finale() => headline(
      "She has done it",
      ["Twelve", "are up!"],
      "And over they go, into the twentieth shilling.",
    )
    :tumble => tumble_headline(scene)
    :rule_off => order_headline(scene)
    :tremble => headline(
      "The whole company, at",
      ["Nineteen", "shillings and", "elevenpence"],
      "One penny short of a pound. The management begs that nobody sneeze.",
    )
    :remember => Headline {
      ..ware_headline(bill.lines[scene.priced], 0),
      lead_in: "But stop! What is this?",
    }
    :ladder => headline(
      "Absolute silence for",
      ["The final", "Penny"],
      "Little Miss Copperfield, who has never been up so high, will attempt the ascent alone.",
    )
    :grand_tumble => headline(
      "Stand well back",
      ["Twenty", "shillings", "tumble!"],
      "No column in the ledger can hold them.",
    )
    :ovation => headline(
      "Her Imperial Enormity",
      ["The", "Pound!"],
      "Two hundred and forty pence in a single skin, and not a penny over.",
    )
    :enter | :mount | :climb | :pose => none
  }
}

fn headline(lead_in: Str, big_words: List<Text>, boast: Str) -> Headline {
  Headline { lead_in, big_words, boast }
}

const lead_ins: List<Text> = [
  "First in the ring",
  "By popular demand",
  "At vast expense",
  "Never before added",
  "Direct from the top shelf",
  "As weighed before royalty",
  "For one night only",
  "Fresh from its world tour",
]

fn ware_headline(line: Line, number: Int) -> Headline {
  (title, boast) =
    line.item.ware().map(ware => billing(ware)) else parcel_billings[number % parcel_billings.size]
  lead_in = lead_ins[if number == 0 { 0 } else { 1 + (number - 1) % (lead_ins.size - 1) }]
  Headline { lead_in, big_words: [title, line.item.name()], boast, purchase: line }
}

fn order_headline(scene: Scene) -> Headline {
  total = money.in_words(scene.after.worth())
  (first, last) = total.cut_last(' ')
  headline(
    "Your order comes to",
    if last is some(word) { [first, word] } else { [first] },
    "Mr Tupper rules it off. But here comes Mrs Pym, with an eye on his shelves.",
  )
}

const cries: List<Text> = ["Allez oop!", "Hey presto!", "Hoop la!", "Over they go!", "Carry one!"]

// There's a name for each place in the pyramid, but the last.
const strongmen: List<Text> = [
  "Big Bob",
  "Signor Testone",
  "Sterling Sam",
  "the Mighty Argento",
  "Hercules of the Mint",
  "Milled-Edge Milo",
  "the Great Roberto",
  "Deaner the Unbending",
  "Samson Silver",
  "Atlas of the Till",
  "Baron von Schilling",
  "Goliath Guineason",
  "the King's Own Shilling",
  "Titus Tenderly",
  "Ajax of Threadneedle Street",
  "Maximus Bob",
  "Otto the Unspendable",
  "Gas-Meter Gus",
  "Bob's Own Uncle",
]

fn tumble_headline(scene: Scene) -> Headline {
  place = scene.before.pyramid
  headline(
    "Twelve pence make",
    ["One", "shilling!"],
    "{cries[place % cries.size]} A dozen acrobats go up, and down comes {strongmen[place]}.",
  )
}

// There's one for each line that an order can have.
const parcel_billings: List<(Text, Text)> = [
  ("Mysterious", "Appears under brown paper, to spare the nerves of the public."),
  ("Inscrutable", "Has been shaken, weighed and sniffed, and has admitted nothing."),
  ("Escaping", "Bound in four yards of string. Will be out by teatime."),
  ("Unrivalled", "Engaged by special order, and kept under the counter until tonight."),
  ("Celebrated", "Travels incognito, to avoid the crowds."),
  ("Prodigious", "Took three shop boys to wrap, and one is still missing."),
  ("Audacious", "Arrives this way up, in defiance of the Post Office."),
  ("Peerless", "The only one in the shop, and the grocer has looked twice."),
  ("Phenomenal", "Sealed with wax before a committee of the audience."),
  ("Sensational", "Patrons are begged not to pull the string."),
]

table billing(ware: Ware) -> (Text, Text) {
  :tea       => ("Tremendous", "Plunges nightly into boiling water, and comes out stronger.")
  :bacon     => ("Breathtaking", "No act in Europe is rasher.")
  :candles   => ("Incandescent", "Twelve fire-eaters, who give their all at every performance.")
  :butter    => ("Unflinching", "Faces the knife each morning without a murmur.")
  :cheese    => ("Ferocious", "Captured in the caves of Cheddar. Kept under glass for your safety.")
  :eggs      => ("Daredevil", "A troupe of twelve, and not one of them has yet been beaten.")
  :sugar     => ("Vanishing", "Disappears before your eyes in an ordinary teacup.")
  :flour     => ("Levitating", "Raises itself, with no wires of any kind.")
  :oatmeal   => ("Invincible", "The Highland Hercules. Holds a spoon upright for hours.")
  :rice      => ("Innumerable", "A cast of thousands!")
  :coffee    => ("Electrifying", "No audience has ever slept through it.")
  :cocoa     => ("Mesmerising", "Puts whole families into a trance by nine o'clock.")
  :ham       => ("Miraculous", "Sawn in half, and yet completely cured.")
  :salmon    => ("Somersaulting", "Has leapt the waterfalls of two continents.")
  :sardines  => ("Contortionist", "How do they all get in? Science is baffled.")
  :peaches   => ("Bewitching", "The bathing beauties of California, in heavy syrup.")
  :treacle   => ("Suspenseful", "The slowest high dive in the world.")
  :marmalade => ("Magnificent", "The toast of Seville.")
  :honey     => ("Stupendous", "The life's work of ten thousand trained aerialists.")
  :pickles   => ("Astonishing", "Have held their breath since last September.")
  :vinegar   => ("Merciless", "The sharpest act ever swallowed.")
  :cordial   => ("Inexhaustible", "An unrivalled feat of concentration.")
  :biscuits  => ("Intrepid", "They dive head first into scalding tea. Most return.")
  :currants  => ("Venerable", "The oldest grapes in captivity.")
  :soap      => ("Uncatchable", "The great escapologist. No hand can hold it.")
  :mustard   => ("Volcanic", "Has made grown colonels weep.")
  :sweets    => ("Death-defying", "Put their heads into the jaws of a small boy, twice nightly.")
  :matches   => ("Forgotten", "The smallest purchase ever exhibited, and the most striking.")
}
