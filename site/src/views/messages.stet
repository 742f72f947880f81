// The short messages at the top of the window.
import widgets/toasts
import ../second_taps

// Says why a card can't move, in place of the last reason. Only a toast with a button goes when its
// caller is stopped, so this has a blank one, which the class below hides.
pub action explain(reason: Text) {
  restart if running

  _ = await toasts.show_with_button(reason, "", duration: 2s)
}

pub view Messages() {
  <toasts.ToastList class="[&_button:empty]:hidden" on.pointerup={second_taps.note(:toast_tapped)}/>
}
