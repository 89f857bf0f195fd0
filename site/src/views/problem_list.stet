// What's wrong with an order, and the buttons that would mend it.
import icons { Icon }
import ../desk
import ../rules/explanations { detail, headline, offer }
import ../rules/orders { Order }
import ../rules/problems { Problem }
import ../rules/remedies
import ./heat_chart { ClashChart }

// One mistake can ruin every layer beneath it, and mending the first often mends the rest.
const most_shown = 4

pub view ProblemList(problems: [Problem], order: Order) {
  <div class="problems" tabindex="-1" aria-live="polite">
    for problem in problems[..min(most_shown, problems.size)] key problem.subject() {
      if problem is :missing(_) {
        <p class="to-do"><Icon name={icons.circle_dashed}/>{headline(problem)}</p>
      } else {
        <ProblemCard problem={problem} order={order}/>
      }
    }
    if problems.size > most_shown {
      <p class="more">"And {problems.size - most_shown} more, once these are dealt with."</p>
    }
  </div>
}

view ProblemCard(problem: Problem, order: Order) {
  <section class="problem">
    <h3>
      <Icon name={if problem is :too_hot(_) { icons.flame } else { icons.triangle_alert }}/>
      {headline(problem)}
    </h3>
    if detail(problem) is some(sentence) { <p>{sentence}</p> }
    if problem is :too_hot(chain) { <ClashChart chain={chain}/> }
    <div class="remedies">
      // A different remedy gets a new button, so a press that was meant for the old one is dropped.
      for remedy in remedies.suggest(problem, order) key remedy.subject() {
        <button class="small" on.click={desk.change(:remedy(remedy))}>{offer(remedy)}</button>
      }
    </div>
  </section>
}
