// What the mine has asked for, with a star for each term that the line meets.
import icons { Icon }
import ../rules/survey { Survey, Term }
import ../words

pub view ContractPanel(line: Survey) {
  <section aria-label="The contract">
    <h2>"The contract"</h2>
    <ul class="terms">
      for term in Term.all {
        (demand, standing) = words.contract_term(line, term)
        <li class.met={line.meets(term)}>
          <span
            class="star"
            class.earned={line.meets(term)}
            role="img"
            aria-label={if line.meets(term) { "Met" } else { "Not met" }}
          >
            <Icon name={icons.star}/>
          </span>
          <span class="demand">{demand}</span>
          if not line.plan.is_blank() { <span class="muted">{standing}</span> }
        </li>
      }
    </ul>
  </section>
}

pub view Stars(count: Int) {
  <span class="stars" aria-hidden="true">
    for i in 0..Term.all.size {
      <span class="star" class.earned={i < count}><Icon name={icons.star}/></span>
    }
  </span>
}
