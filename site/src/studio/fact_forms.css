form.row > label { flex: none; width: auto; margin-top: 0.4rem; margin-inline: 0.25rem }
form.row > div { flex: 1 }
