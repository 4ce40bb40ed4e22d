import ./materials { blank }
import ./review { Review }
import ./workshop { Workshop }

test "every example is ready in a workshop that hasn't been changed" {
  design = all[each(0..all.size)]
  expect Review(design, Workshop {}, blank).problems == []
}
