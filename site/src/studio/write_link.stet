// The link to a new scene's form, filled in for a story.
import /src/prefill { Prefill }

// The address has all that's filled in, so a reload gives the same form even if the books have
// moved on. It's short enough to load because a scene's lists are.
pub view WriteLink(prefill: Prefill, children: view(), ...a) {
  (needs, rules_out) = (prefill.conditions.needs.join(","), prefill.conditions.rules_out.join(","))

  <a href="/studio/scenes/new?needs={needs}&rules_out={rules_out}&left_out={prefill.left_out}" ...>
    children()
  </a>
}
