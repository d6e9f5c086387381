import test_tabs { open_tab, role }

with test_tabs

test "the poster opens with its title" {
  expect open_tab("/").is_visible(role(:heading, "The Astounding Final Penny"))
}
