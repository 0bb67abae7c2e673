instruments (edf): budget 1057, period 4211, 26.06% with switching
  set by task map, interval 100000, demand 24300
  worst supply 24304, or 24280 with one tick less

motion (rm): budget 407, period 1201, 37.22% with switching
  set by task buffet, interval 20000, demand 6500
  worst supply 6502, or 6485 with one tick less

sound (dm): budget 300, period 1408, 24.15% with switching
  set by task mixer, interval 5333, demand 900
  worst supply 900, or 897 with one tick less

accepted: budgets and switching take 87.42% of the processor
