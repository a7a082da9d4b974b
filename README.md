# rolling
Finds the median, any quantile or an item's own rank within every sliding window of a list.
