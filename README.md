# tuner
A Stet package that moves a fixed allowance of memory among competing consumers, according to how much
each reports that it would gain from more or lose from less.
