// Every move that could have been made on one turn, and what the search expected of each.
import ../report/figures { signed }
import ../rules/grading { Assessment }
import ../rules/horse { percent }
import ../rules/search { Prospect, Tenths }
import ../words

pub view Options(assessment: Assessment) {
  live ends =
    assessment.options.map(option => option.clean) + assessment.options.map(option => option.hiccup)
  live low = @ends.min() else 0
  live high = @ends.max() else 0

  <p class="key">
    <span>"Odds of a hiccup, and the margin that the rider could expect"</span>
    <span>
      <i class="hiccup"></i>
      "hiccup "
      <i class="expected"></i>
      "expected "
      <i class="clean"></i>
      "clean"
    </span>
  </p>
  <ol class="options">
    for i, option in assessment.options key i {
      <li class.chosen={option.move == assessment.chosen.move}>
        <span class="name">{words.move_name(option.move)}</span>
        <span class="odds">"{percent(option.risk)}%"</span>
        if option.is_sure_win {
          <span class="sure-win">"sure win"</span>
        } else {
          <Spread option={option} low={@low} high={@high}/>
        }
        <b>{signed(option.expected())}</b>
      </li>
    }
  </ol>
}

view Spread(option: Prospect, low: Tenths, high: Tenths) {
  live at = [option.hiccup, option.clean, option.expected()].map(
    value => 100 * (value - low) / max(high - low, 1)
  )

  <span class="spread">
    if option.risk > 0 {
      <span
        class="range"
        style.left="{min(@at[0], @at[1])}%"
        style.width="{(@at[1] - @at[0]).abs()}%"
      ></span>
      <i class="hiccup" style.left="{@at[0]}%"></i>
      <i class="clean" style.left="{@at[1]}%"></i>
    }
    <i class="expected" style.left="{@at[2]}%"></i>
  </span>
}
