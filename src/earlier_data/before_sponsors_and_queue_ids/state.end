
2662880121 32936 52 2 5808
