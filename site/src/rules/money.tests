expect in_words(1) == "one penny"
expect in_words(2) == "tuppence"
expect in_words(11) == "elevenpence"
expect in_words(12) == "one shilling"
expect in_words(13) == "one and a penny"
expect in_words(24) == "two shillings"
expect in_words(28) == "two and fourpence"
expect in_words(30) == "half a crown"
expect in_words(239) == "nineteen and elevenpence"
