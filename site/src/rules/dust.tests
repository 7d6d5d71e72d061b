// A clean row makes 180,000 Wh in an hour when the reference panel makes 500.
fn free(output: u32) -> Reading { Reading { reference: 500, output } }

fn limited(output: u32) -> Reading { Reading { reference: 500, output, is_limited: true } }

test "the loss is the shortfall against the reference panel, weighted by the sun" {
  dawn = Reading { reference: 100, output: 18_000 }
  dust = measure([dawn, free(171_000), free(171_000)])
  expect dust == Dust { free_hours: 3, clean_output: 396_000, lost: 36_000 }
  expect dust.loss() == 909
}

test "a limited noon is set aside, and isn't dust" {
  day = [free(176_400), free(176_400), limited(90_000), limited(0), free(176_400)]
  expect measure(day).loss() == 200
  expect measure(day).lost == 10_800
  expect set_aside(day) == 270_000
}

test "a day that was almost all limited has no loss to report" {
  expect measure([free(170_000), free(170_000), limited(0), limited(0)]).loss() is none
  expect measure([limited(0)]).lost == 0
}

test "a day with no readings, or no sun, has no loss to report" {
  dark = Reading { reference: 0, output: 0 }
  expect measure([]).loss() is none
  expect measure([dark, dark, dark]).loss() is none
}

test "a meter that reads a little high doesn't make negative dust" {
  expect measure([free(180_200), free(180_100), free(179_900)]).loss() == 0
}
