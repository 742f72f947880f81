// What you've chosen for your next step, and can still take back.
import ./rules/layout { Slot }

pub data Draft {
  // The first of two slots to swap.
  picked: Slot? = none,
}
