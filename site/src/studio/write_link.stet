// The link to a new scene's form, filled in for a story.
import /src/prefill { Prefill }

// The address has all that's filled in, so a reload gives the same form even if the readers have
// moved on. It's short enough to load because a scene's lists are.
pub view WriteLink(prefill: Prefill, children: view(), ...a) {
  needs = prefill.conditions.needs.join(",")

  <a href="/studio/scenes/new?needs={needs}&left_out={prefill.left_out}" ...>children()</a>
}
