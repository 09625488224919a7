// A column of named figures, such as a review's account or the form book's totals.
pub view Sums(children: view(), ...dl) {<dl class="sums" ...>children()</dl>}

// The classes total, judgment, luck and margin set a line apart.
pub view Sum(name: Str, amount: Str, detail: Str = "", ...div) {
  <div ...>
    <dt>
      if detail.is_empty() { {name} } else { "{name} " <small>{detail}</small> }
    </dt>
    <dd>{amount}</dd>
  </div>
}
