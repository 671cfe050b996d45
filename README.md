# lottery
Reruns a court's weighted assignment of cases thousands of times, to see whether each judge's actual
share is really unusual.
