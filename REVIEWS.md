# Reviews

## 2027-01-07, at 8092ca3

No bug was found. The cases under "For the owner to decide" break no written rule, but could hurt a user.

### What was tried
All the data was simulated, and run through the built program.
- 3,000 random small files, half with labels and some with bad readings, against a separate scan of the chi-square. No rival was missed, no range was too wide, and nothing panicked.
- 1,000 wanted divisions against trying every step. All agreed.
- 3,700 sessions that made each proposed measurement and ran again. The true calibration was never lost, but see 1 below.
- A byte order mark, CRLF, rows cut short, repeated columns, decimal commas, `nan`, empty files, clashing `--want`s, and the extremes of heights, voltages, limit and step. Each was read correctly or refused.
- Large runs: 10,500 peaks took 2.5 s, or 61 s with `--min-vpi 0.002`. 2,000 repeats of one peak took 22 s, and 6,349 rivals at the deepest search took 54 s.

### For the owner to decide
The options are `--floor 3 --limit 5 --step 0.01` and the true Vpi is 3.4 V, unless others are given.

1. **Should a pair of peaks be proposed when the rivals only differ there in their totals?** With a Vpi of 1.1 V, give the labeled rows `1.2,0,136.2,a` and `1.2,1,28.2,a`, and `--floor 100 --min-vpi 0.9`. The report asks for orders 0 and 1 at 0.01 V, forecasts 62.99% against 89.56%, and says "These come closest". But both rivals put over 99.9% in the carrier there. The forecasts differ because an unseen sideband counts as the floor, as you specified. Adding that spectrum (999.6 and 0.2) gives the same rivals and the same request. The pair at 0.5 V (304.3 and 298.9) leaves only the true one. A request was repeated with no rival removed in 23 of 2,500 sessions with the floor at 3% to 10% of the light, and in none of 1,200 at 0.3% to 3%.
2. **Should a column headed `Spectrum` be refused?** It's ignored without a word, so the file is fitted at one power. With a 15% drop in power, give `1.5,-1,290.9,a`, `1.5,1,290.9,a`, `2,-1,287.8,b` and `2,1,287.8,b`, and `--min-vpi 2 --want 0=0`. Under `spectrum`, the file is rightly refused. Under `Spectrum`, the range is 2.844 to 3.101 V and the report says "Set 2.27 V.", which leaves 2.8% in the carrier. With that heading, examples/drifting.csv is a poor fit that blames a good peak.
3. **Should the report warn when every sideband is near the floor?** README.md says that it takes hundreds to pull Vpi low, but tens do. Repeat orders -1, 0 and 1 at 0.1 V, with a total of 1000, the default noise and `--min-vpi 1 --want 0=0`. The range missed the true Vpi in 27 of 100 runs with 20 sidebands, and in 83 with 40. With 200, all 100 runs said to set a voltage that misses the tolerance, such as "Set 2.16 V." for a null at 2.6 V.
4. **Should the worst peak's line itself say that it's only a pointer?** In three spectra of four peaks, a reading that was 2 or 10 times too high was named in 200 of 200 runs. With one written as 0 or a tenth of its height, a good peak was named in 124 of 200. A mistyped voltage can do that too, which README.md doesn't say: change `2,1,` to `200,1,` in examples/drifting.csv, and it names order -1 at 2.000 V.
5. **Should a Vpi below the default search get a caution?** Give the carrier at 0 V and orders 0 and 1 at 4 V, for a Vpi from 0.15 to 0.39 V. In 45 of 100 runs, only wrong calibrations were listed, with no poor-fit warning. The first line does give the range that was searched, and none of them said to set a wrong voltage.

## 2027-01-07, second review, at b38f997

Two bugs were found. The options are `--floor 3 --limit 5 --step 0.01` and the true Vpi is 3.4 V, unless others are given.

### Bug 1: a drop in power can lose the true calibration and give a wrong "Set", or make a poor fit
**Input.** A labeled sweep of 500 spectra, in which the laser drops out after the fifth. The noise is just what the options state. Save this as sweep.py, whose arguments are a seed, the later total and the noise:

    import ctypes as c, math, random, sys
    jn = c.CDLL("libm.so.6").jn
    jn.restype, jn.argtypes = c.c_double, [c.c_int, c.c_double]
    r, later, noise = random.Random(int(sys.argv[1])), float(sys.argv[2]), float(sys.argv[3])
    print("volts,order,height,spectrum")
    for i in range(500):
        for n in (-1, 0, 1):
            v = (500 - i) / 100
            h = (1000 if i < 5 else later) * jn(n, math.pi * v / 3.4) ** 2
            print(f"{v},{n},{h * r.gauss(1, 0.02) + r.gauss(0, noise):.1f},s{i}")

Then run:

    python3 sweep.py 42 0 1 | tmp/main - --floor 3 --limit 5 --step 0.01 --want 0=0
    python3 sweep.py 1 0 1.5 | tmp/main - --floor 3 --limit 5 --step 0.01 --want 0=0 --noise 1.5

**Right answer.** 3.4 V is listed, and the fit isn't poor. Rule 8 in NOTES.md says that a change of power never by itself makes a poor fit or loses the true calibration. With 1000 in place of 0, which draws the same noise, both runs say "Set 2.6 V." The first run's five bright spectra, alone, list 3.398 V first.

**What it did.** The first run lists only 2.0152 V, exits with 0 and says "Set 1.54 V.", which leaves 31% in the carrier. Besides the bright spectra it fitted four dark ones, each with one reading from 3.0 to 3.6. The second run is called a poor fit. Over seeds counted from 0:

| Noise | Later total | Runs | Poor fit | 3.4 V in no range, without a warning | Of those, a wrong "Set" |
|-|-|-|-|-|-|
| 1 (the default) | 1000 | 1,000 | 0 | 2 | 0 |
| 1 | 1 | 1,000 | 16 | 17 | 6 |
| 1 | 0 | 1,000 | 15 | 39 | 15 |
| 1.5 | 1000 | 200 | 0 | 0 | 0 |
| 1.5 | 1 | 200 | 77 | 0 | 0 |
| 1.5 | 0 | 200 | 105 | 1 | 0 |

Later totals of 10 and 100 did no harm, and 50 dark spectra seldom did. The owner chose not to correct Vpi for lifted peaks, but the limit in README.md is another one: a low Vpi from faint sidebands, which driving harder cures. Here the drive is already at the limit.

### Bug 2 (minor): a sweep of one high order takes over a minute and a half
**Input.** 500 rows without labels, of order 100 at 0.01 V to 5 V, for a Vpi of 0.12 V. Each height is `10000 × J_100(π V / 0.12)²`, to one decimal place. Add `--min-vpi 0.1`.

**Right answer.** The one calibration, in seconds. README.md gives a few seconds for a sweep of 10,000, and only warns of hundreds of different orders, or thousands of repeats.

**What it did.** It gave the right calibration after 107 s. With `--max-vpi 0.2`, it gave the same one in 1.4 s. Like sweeps of order 50 and order 20 took 5.5 s and 1.1 s. A file of 300 rows with offsets in MHz (±100, ±200 and ±300) mistakenly written as orders took 117 s to be called a poor fit.

### What else was tried
All the data was simulated, and run through the built program.
- 2,500 exact files, with floors down to 1e-12, `--scatter` from 0 to 40, depths up to 125 rad and powers four decades apart. Each kept the true calibration, and no two rivals printed alike.
- 1,065 forecasts against the true reading. One range missed it (196 against "up to 179.3"), which README.md allows.
- 40 odd files: reordered and extra columns, quotes, comments, labels like `null` and `01`, a file given twice, and the report as input. Each was read as CSV should be or refused, except that a no-break space after the heading `spectrum` hides it, as in case 2 above.
- Links to the file and to the program, pipes, closed input and output, and odd forms of `--want`, `--limit` and `--step`. None went wrong.

### For the owner to decide
1. **Should one nearly dark spectrum set the power for the forecasts?** The labeled rows `0,0,981.6,a` and `2.2,0,41.2,a`, with `--min-vpi 1.2`, get a pair at 1.8 V that settles it. Add `1,0,3.2,b` and `1,1,0.4,b`, and the report asks for a pair at 0.01 V, and asks again once that's measured. The pair at 1.8 V would still settle it. This is the first review's case 1, but with an ordinary floor.
2. **Should the report warn when there are too few peaks for any fit to be poor?** Give `1,0,642.8` and `1,1,170.9`, with `--min-vpi 1.5 --want 0=50`, and it says "Try 1.23 V". If the file is cut short at `1,1,17`, it says "Try 3.51 V", also with a chi-square of 0.00.
3. **Should "Set" go well beyond the measured voltages without a caution?** Let 5% of the light pass unmodulated, and give orders -1, 0 and 1 at 0.5, 1 and 1.5 V, with `--want 0=0`. The chi-square is 2.14, and the report says "Set 2.7 V." with at most 0.0429% in the carrier. It would have 5.2%. NOTES.md does assume a pure phase modulator.
4. **Should a wanted share within the tolerance of 0 be "met" by no light?** On examples/drifting.csv, `--want 4=1` with a limit of 1 V says "Set 1 V.", which gives 0.00033%. `--want 20=1` says "Set 0 V." So does `--want 1=0`, where a user may mean the null at 4.15 V.
5. **Should shares get more figures when the tolerance is fine?** On that file, `--want 0=99.99 --tolerance 0.001` prints a wanted share of 100%, an expected one of 100%, and "missed".
