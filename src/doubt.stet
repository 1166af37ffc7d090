// Says when two surveys are too poor to be believed about the ground between them.
import ./depth { Ground }
import ./survey { Survey }

// As floats, 4.1 and 4.3 add up to a little less than 8.4.
const rounding = 1e-9

pub fn is_in_doubt(ground: Ground, a: Survey, b: Survey) -> Bool {
  a.is_rough or b.is_rough or not ground.is_deeper_than(a.accuracy + b.accuracy + rounding)
}
