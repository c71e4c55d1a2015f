// The strip under the field, which holds a caption and a button.

pub view Strip(children: view(), button: view()) {
  <div class="caption">
    <p role="status">children()</p>
    button()
  </div>
}
