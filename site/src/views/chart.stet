// The chart of each delegation's share of the votes against its share of the leverage.
import icons { Icon }
import markup
import ../rules/standing { Standing }

const width = 380.0
const plot_left = 78.0
const plot_width = 208.0
const axis_height = 18.0
const row_height = 27.0
const percent_per_line = 10

// The key follows `has_favor`, so that it doesn't push the replay's slider about.
pub view Chart(standings: List<Standing>, has_favor: Bool) {
  greatest =
    standings.map(it => max(it.vote_share, max(it.leverage_share, it.paper_share))).max() else 0.0
  axis_end = greatest.ceil().to_int_clamped(1, 100)
  scale = plot_width / F64(axis_end)
  height = axis_height + row_height * F64(standings.size)

  <figure class="chart">
    <figcaption>
      <span class="key of-votes">"Share of votes"</span>
      <span class="key of-leverage">"Share of leverage"</span>
      <span class="key of-paper">"Leverage if all could talk"</span>
      if has_favor {
        <span class="of-poached"><Icon name={icons.lock}/>"Poached"</span>
      }
    </figcaption>
    <svg viewBox="0 0 {width} {height}" role="group" aria-label="Votes against leverage">
      for percent in 0..=axis_end by percent_per_line {
        x = plot_left + scale * F64(percent)
        <g class="axis" aria-hidden="true">
          <text x={x} y="11">"{percent}%"</text>
          <line x1={x} y1={axis_height} x2={x} y2={height}/>
        </g>
      }
      for rank, entry in standings key rank {
        <Row entry={entry} scale={scale} top={axis_height + row_height * F64(rank)}/>
      }
    </svg>
  </figure>
}

view Row(entry: Standing, scale: F64, top: F64) {
  name = entry.coat.delegation.title
  votes = "{entry.vote_share.to_fixed(0)}%"
  leverage = "{entry.leverage_share.to_fixed(1)}%"
  summary = describe(entry)

  <g
    class="entry"
    transform="translate(0 {top})"
    role="img"
    tabindex="0"
    aria-label={summary}
    data-tip={markup.attribute_text(summary)}
  >
    <rect class="band" width={width} height={row_height}/>
    if entry.coat.is_poached {
      <g class="loyalty poached side-{entry.coat.loyalty()}">
        <path d="M3.5 12V9A3.5 3.5 0 0 1 10.5 9V12"/>
        <rect x="1" y="12" width="12" height="8" rx="1.5"/>
      </g>
    } else {
      <circle class="loyalty side-{entry.coat.loyalty()}" cx="7" cy="13" r="5"/>
    }
    <text class="name" x="18" y="18">{name}</text>
    <g transform="translate({plot_left} 0)">
      <rect class="votes" y="4" height="8" width={(scale * entry.vote_share).round_to(1)}/>
      <rect class="leverage" y="13" height="9" width={(scale * entry.leverage_share).round_to(1)}/>
      <circle class="on-paper" cx={(scale * entry.paper_share).round_to(1)} cy="17.5" r="3.5"/>
    </g>
    <text class="votes" x={width - 52.0} y="18">{votes}</text>
    <text class="leverage" x={width - 2.0} y="18">{leverage}</text>
  </g>
}

fn describe(entry: Standing) -> Text {
  "{entry.coat.delegation.title} has {entry.vote_share.to_fixed(0)}% of the votes. "
    + "It tips {entry.tips.with_noun("coalition", "coalitions")}, "
    + "which is {entry.leverage_share.to_fixed(1)}% of the leverage, "
    + "and would have {entry.paper_share.to_fixed(1)}% if all could talk."
    + if entry.coat.is_poached { " It was poached." } else { "" }
}
