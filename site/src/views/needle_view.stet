// A faulty row's stitches, drawn one by one.
import ../review/needle { Picture }

// With more than this, they would be too many to take in, so only the sum is shown.
const most_drawn = 600

// A longer bundle may be broken across lines.
const longest_unbroken = 16

pub view Needle(picture: Picture) {
  <figure>
    <figcaption>{picture.caption}</figcaption>
    if picture.bundles.sum(bundle => bundle.count) <= most_drawn {
      <div class="stitches" aria-hidden="true">
        for i, bundle in picture.bundles key i {
          <span class="bundle tone-{bundle.tone.name}" class.long={bundle.count > longest_unbroken}>
            for _ in 0..bundle.count { <i></i> }
          </span>
        }
      </div>
    }
    <dl class="legend">
      for i, entry in picture.legend key i {
        <div class="tone-{entry.tone.name}"><dt><i></i>{entry.label}</dt><dd>{entry.sum}</dd></div>
      }
    </dl>
  </figure>
}
