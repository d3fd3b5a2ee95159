// What she carries to mend the strings with.
import ./wiring { Fitting }

pub const capacity = 9  // of each kind

pub type Count = Int where 0 <= it <= capacity

pub table Spare | mends_to: Fitting {
  clip          | :wire
  bulb          | :bulb
}

pub data Pouch { clips: Count = 0, bulbs: Count = 0 }

pub table spare_for(fitting: Fitting) -> Spare? {
  :cut                         => :clip
  :blown_bulb                  => :bulb
  :wire or :bare_wire or :bulb => none
}

pub fn Pouch.count(self, spare: Spare) -> Count {
  match spare {
    :clip => @clips
    :bulb => @bulbs
  }
}

// Returns false if there's no room.
pub fn Pouch.add(edit self, spare: Spare) -> Bool { @change(spare, 1) }

// Returns false if she has none.
pub fn Pouch.remove(edit self, spare: Spare) -> Bool { @change(spare, -1) }

fn Pouch.change(edit self, spare: Spare, amount: i8) -> Bool {
  count = Count.of(@count(spare) + amount) else return false
  match spare {
    :clip => @clips = count
    :bulb => @bulbs = count
  }

  true
}
