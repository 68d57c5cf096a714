// What's shown in place of a query when there are none to settle.
import icons { Icon }
import ../desk
import ../review/overview

pub view Finished(on.show_pattern, on.show_letter) {
  live tally = overview.tally(desk.review)

  <article class="sheet finished">
    if overview.pieces(desk.review).is_empty() {
      <Icon name={icons.search}/>
      <h2>"No rows were found"</h2>
      <p>
        "Counting starts at a line such as “Cast on 80 (88, 96) sts”, with one row on each line below it."
      </p>
    } else {
      <Icon name={icons.circle_check} class="done"/>
      if @tally.first_faults == 0 and @tally.unchecked_lines == 0 {
        <h2>"Every row adds up"</h2>
        <p>"Each one uses exactly the stitches that it has, in every size."</p>
      } else {
        <h2>"Every query has a verdict"</h2>
        <p>"Some counts are still wrong or unchecked, and the letter tells the designer which."</p>
      }
      <div class="row">
        <button class="primary" on.click={on.show_pattern()}>"See the corrected pattern"</button>
        <button on.click={on.show_letter()}>"Read the letter"</button>
      </div>
    }
  </article>
}
