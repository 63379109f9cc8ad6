import test_tabs { css, open_tab }

test "the page draws a cord" with test_tabs { expect open_tab("/").count(css(".rope .body")) == 5 }
