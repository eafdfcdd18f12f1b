// A button that changes the verdict and then goes away, so it hands the focus to the verdict.
pub view DecidingButton(on.decide, children: view(), ...button) {
  <button
    ...
    on.click={
      on.decide()
      Window.focus("verdict")
    }
  >
    children()
  </button>
}
