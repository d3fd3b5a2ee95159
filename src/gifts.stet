// What she earns by joining levels. Each gift changes one of her numbers.

pub const max_of_a_kind = 3

pub type Count = Int where 0 <= it <= max_of_a_kind

pub table Gift | title: Str | number: Str       | at_first: Int | change: Int {
  thrift       | "Thrift"   | "a shock's cost"  | 25            | -3
  appetite     | "Appetite" | "a fish's charge" | 20            | 5
  sting        | "Sting"    | "a stun's turns"  | 12            | 6
}

pub data Gifts { thrift: Count = 0, appetite: Count = 0, sting: Count = 0 }

pub fn Gifts.count(self, gift: Gift) -> Count {
  match gift {
    :thrift => @thrift
    :appetite => @appetite
    :sting => @sting
  }
}

pub fn Gifts.total(self) -> Size { @thrift + @appetite + @sting }

// Returns none if she already has as many of this kind as she may.
pub fn Gifts.plus(self, gift: Gift) -> Gifts? {
  count = try Count.of(@count(gift) + 1)
  match gift {
    :thrift => Gifts { ..self, thrift: count }
    :appetite => Gifts { ..self, appetite: count }
    :sting => Gifts { ..self, sting: count }
  }
}

// The number that this kind of gift changes, as it stands for her.
pub fn Gifts.value(self, gift: Gift) -> Size { gift.at_first + gift.change * @count(gift) }

pub fn Gifts.shock_cost(self) -> Size { @value(:thrift) }

pub fn Gifts.fish_charge(self) -> Size { @value(:appetite) }

pub fn Gifts.stun_turns(self) -> Size { @value(:sting) }
