// A question's main button. The second click of a double click is ignored, since by then it may be
// over the next question's.
pub view Submit(children: view(), disabled: Bool = false) {
  <footer>
    <button
      class="primary"
      disabled={disabled}
      on.click={if event.click_count > 1 { event.prevent_default() }}
    >
      children()
    </button>
  </footer>
}
