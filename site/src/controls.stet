// Small controls that several parts of the page use.

pub view IconButton(name: Str, children: view(), ...button) {
  <button class="ghost icon" aria-label={name} data-tip={name} ...>children()</button>
}

pub view Switch(name: Str, is_on: Bool, on.switch: Bool) {
  <label>
    <input type="checkbox" role="switch" checked={is_on} on.change={on.switch(checked)}/>
    {name}
  </label>
}
