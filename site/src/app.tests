import test_tabs { css, open_tab }

test "the page draws a dog" with test_tabs { expect open_tab("/").count(css(".dog")) == 1 }
