// Draws a gap's need, its worst case and its estimate as three bars on one scale.
import ../analysis { Figures }
import ../sheet { Need }
import ./look { Line }

data Scale { low: F64, high: F64, width: Size } where width >= 1

fn Scale.column(self, size: F64) -> Int {
  if @high <= @low { return @width / 2 }
  ((size - @low) / (@high - @low) * F64(@width - 1)).round().to_int_clamped(0, @width - 1)
}

pub data Bars { need: Line, worst_case: Line, estimate: Line }

pub fn bars(figures: Figures, need: Need, width: Size) -> Bars {
  require width >= 1

  (low, high) = (F64(figures.limits.low), F64(figures.limits.high))
  (least, most) = (need.at_least.map(limit => F64(limit)), need.at_most.map(limit => F64(limit)))
  (left, right) = (min(low, least else most else low), max(high, most else least else high))
  margin = (right - left) / 10.0
  scale = Scale { low: left - margin, high: right + margin, width }

  need_first = least.map(limit => scale.column(limit)) else 0
  need_last = most.map(limit => scale.column(limit)) else width - 1
  need_bar = bar(
    need_first,
    need_last,
    column => look.line(
      if column == need_first and least is not none {
        "├"
      } else if column == need_last and most is not none {
        "┤"
      } else {
        "─"
      }
    ),
  )

  // An excess that's too small for the scale still marks the end of the bar.
  excess = figures.limits.excess(need)
  (first, last) = (scale.column(low), scale.column(high))
  worst_case = bar(first, last, column => {
    is_under = excess.under > 0 and (column == first or column < need_first)
    is_over = excess.over > 0 and (column == last or column > need_last)
    if is_under or is_over { look.line("░", look.bad) } else { look.line("█", look.good) }
  })

  estimate = bar(
    scale.column(figures.estimate.low()),
    scale.column(figures.estimate.high()),
    _ => look.line("~", look.estimated),
  )
  Bars { need: need_bar, worst_case, estimate }
}

fn bar(first: Int, last: Int, draw: fn(Int) -> Line) -> Line {
  var runs = look.line(" ".repeat(first))
  for column in first..=last { runs += draw(column) }
  runs
}
