# Reads one of the caller's plots for the tests, as a person would from its axes. It prints a line
# for each thing that's drawn, which begins with the chart and the kind of thing:
#
#   profile rock 0,-650 0,450 0.5,450 ...
#
# The charts are profile, grounding_line, sea_level and blame. A `label` has its text, and a `mark`
# has its center. A `frame` has its lower left and upper right corners. A `line` has its vertices,
# and so do the filled shapes: sea, rock, ice and warm. Places are in the axes' own units.

BEGIN {
  chart_titled["Height in m, by km from the head"] = "profile"
  chart_titled["Where the ice lifts off the bed in km, by year. Warm years are shaded."] = "grounding_line"
  chart_titled["Ice lost in mm of sea level, by year"] = "sea_level"
  chart_titled["What's to blame for the rise in mm, by year"] = "blame"

  kind_filled["none"] = "line"
  kind_filled["#a9cfe6"] = "sea"
  kind_filled["#b5a48f"] = "rock"
  kind_filled["#eef5fb"] = "ice"
  kind_filled["#fde3d0"] = "warm"

  tick_color = "#555"
  baseline_below_tick = 4
}

function attribute(name) {
  if (!match($0, " " name "='[^']*'")) return ""
  return substr($0, RSTART + length(name) + 3, RLENGTH - length(name) - 4)
}

# Keeps an axis's first tick and its last.
function add_tick(axis, value, pixel) {
  if (!ticks[chart, axis]++) { first_value[axis] = value; first_pixel[axis] = pixel }
  last_value[axis] = value
  last_pixel[axis] = pixel
}

function value_at(axis, pixel,  part) {
  part = (pixel - first_pixel[axis]) / (last_pixel[axis] - first_pixel[axis])
  return first_value[axis] + part * (last_value[axis] - first_value[axis])
}

function place(x, y) { return sprintf("%.9g,%.9g", value_at("x", x), value_at("y", y)) }

/^<text/ {
  split($0, parts, /[<>]/)
  text = parts[3]
  if (text in chart_titled) chart = chart_titled[text]
  else if (attribute("fill") != tick_color) print chart, "label", text
  else if (attribute("text-anchor") == "middle") add_tick("x", text, attribute("x"))
  else add_tick("y", text, attribute("y") - baseline_below_tick)
}

/^<rect/ && chart {
  left = attribute("x")
  top = attribute("y")
  print chart, "frame", place(left, top + attribute("height")), place(left + attribute("width"), top)
}

/^<polyline/ {
  printf "%s %s", chart, kind_filled[attribute("fill")]
  count = split(attribute("points"), pixels, /[ ,]/)
  for (i = 1; i < count; i += 2) printf " %s", place(pixels[i], pixels[i + 1])
  print ""
}

/^<circle/ { print chart, "mark", place(attribute("cx"), attribute("cy")) }
