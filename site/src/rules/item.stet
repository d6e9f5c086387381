// What a line of the bill is for.
import ./purchase { Name }
import ./wares { Shape, Ware }

pub type Item = stocked(Ware) | ordered(Name)

pub fn Item.name(self) -> Text {
  match self {
    :stocked(ware) => ware.name
    :ordered(name) => name
  }
}

// The grocer gives a measure only for what comes off his own shelves.
pub fn Item.as_written(self) -> Text {
  match self {
    :stocked(ware) => "{ware.measure} {ware.name}"
    :ordered(name) => name
  }
}

// Returns the ware whose picture and boast this has.
pub fn Item.ware(self) -> Ware? {
  match self {
    :stocked(ware) => ware
    :ordered(name) => ware_named(name)
  }
}

pub fn Item.shape(self) -> Shape { @ware()?.shape else :parcel }

// Returns the ware that's the last word of a name.
pub fn ware_named(name: Str) -> Ware? {
  (before, last_word) = name.cut_last(' ')
  Ware.from_name(last_word else before)
}

expect ware_named("tea") == Ware.tea and ware_named("1 lb tea") == Ware.tea
expect ware_named("tea cakes") is none and ware_named("beef-tea") is none
expect Item.ordered("smoked ham").shape() == :joint and Item.ordered("goose").shape() == :parcel
