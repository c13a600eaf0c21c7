// Charts that are refused, since a plan for them would rest on a guess.

import server/scenarios
import ../main { all_miked, refusal, run }

// A refused chart gets neither a plan nor a dresser's copy, with any number of packs.
const any_options: [Str] = ["", "--for Pat", "--packs 2"]

test "a swap isn't given to a remark, to nobody or to two dressers as one" with scenarios {
  name = each("none # Jo is ill", "0", "nobody", "None.", "Jo & Pat")
  input = """
    packs: 1
    change: 1m
    cross: 1m
    left crew: {name}
    right crew: Pat

    Scene|Harbor 12m  |
    Ada  |===L        |
    Ben  |       L===L|

    """

  expect run(each(any_options), input) == refusal(
    "line 4: \"{name}\" isn't a dresser's name: write only names, with commas between them, "
      + `as in "Jo, Sam", or "none" by itself`
  )
}

test "a swap isn't timed by the last of a heading's two lengths" with scenarios {
  heading = each("Inn 2m # was 10m", "Inn 8 min. 30s", "Inn 8m and 30s")
  input = """
    packs: 1
    change: 1m
    cross: 1m

    Scene|{heading.pad_end(20)}|
    Ada  |=====L              |
    Ben  |            L======L|

    """

  expect run(each(any_options), input) == refusal(
    "line 5: \"{heading}\" seems to have two lengths: "
      + `join them, as in "Inn 6m30s", or put a colon after the name`
  )
}

test "two who speak together don't share a pack because their headings are repeated"
    with scenarios {
  input = """
    packs: 1
    change: 1m
    cross: 1m

    Scene|Harbor 12m  |
    Ada  |            |
    Ben  |            |
    Scene|Inn 12m     |
    Ada  | L=======L  |

    Scene|Inn 12m     |
    Ben  | L=======L  |

    """

  expect run(each(any_options), input)
    == refusal("line 11: these headings repeat line 8: remove them, or rename a scene")
}

test "a pack isn't swapped during an act's title" with scenarios {
  input = """
    packs: 1
    change: 1m
    cross: 1m

    Scene|Harbor 12m  |
    Ada  |   L=======L|
    Ben  |            |

         |Act Two 12m |
    Scene|Inn 12m     |
    Ben  |L=======L   |

    """

  expect run(each(any_options), input) == refusal(
    "line 9: these headings have no rows: remove them if they're a title, "
      + "but an interval by itself needs an actor's row, even a blank one"
  )
}

test "a row that begins with # is neither dropped nor given a pack on a guess" with scenarios {
  input = """
    packs: 1
    change: 1m
    cross: 1m

    Scene      |Harbor 12m  |
    Ada        |===L        |
    Ben        |       L===L|
    {each("# 2 Sailor", "#Cora").pad_end(11)}|  L======L  |

    """

  expect run(each(any_options), input)
    == refusal("line 8: write ## to leave this row out, or drop the # to keep it")
}

// Each of these is close to a mistake above: dressers' names with marks and digits, scenes' names
// with something like a length, a scene that recurs, an interval by itself, and lines with a #.
test "odd names, recurring scenes, a lone interval and # are planned where they have one meaning"
    with scenarios {
  input = """
    packs: 1
    change: 1m
    cross: 1m
    left crew: Zoë O’Neil-Day Jr., Andy 2
    right crew: none

    # Cora is cut | for now
    Scene     |The 1920s: 14m|Act 1 S2 6m |
    Ada       |===L          |            |
    ##Cora    |  L=======L   |            |
    #2 Sailor |       L===L  |            |

    Scene     |Interval 15m|
    Ada       |            |

    Scene     |Act 1 S2 6m |
    Ada       |  L======L  |

    """

  stdout = """
    Every speaking appearance has a microphone.

    1 of 1 pack in use, with 2 swaps. A change takes 1:00 and a crossing 1:00.

    CHART BY MICROPHONE
    = speaking   - silent   . worn offstage   * swap   ! speaking with no microphone

                       |The 1920s: 14m|Act 1 S2 6m |
                       |0:00          |14:00       |
    Pack 1  Ada        |===L*       *.|............|
            #2 Sailor  |    *..L===L* |            |

                 |Interval 15m|
                 |20:00       |
    Pack 1  Ada  |............|

                 |Act 1 S2 6m |
                 |35:00       |
    Pack 1  Ada  |..L======L..|

    BEFORE THE SHOW
    Pack 1 onto Ada

    STAGE LEFT SWAPS
    Start   Done  Scene       Pack  Who                 Job                      First due on
     4:00   5:00  The 1920s:     1  Zoë O’Neil-Day Jr.  Off Ada, onto #2 Sailor  #2 Sailor at 7:00
    12:00  13:00  The 1920s:     1  Zoë O’Neil-Day Jr.  Off #2 Sailor, onto Ada  Ada at 36:00

    STAGE RIGHT SWAPS
    None.

    """

  expect run("", input) == all_miked(stdout)
}

test "of two bars that run off the end of the chart, the upper is reported" with scenarios {
  input = """
    packs: 1
    change: 1m
    cross: 1m

    Scene|Harbor 12m  |
    Ada  |===L        |
    Ben  |            |

    Scene|Inn 12m     |
    Ben  |        L===|
    Ada  |         ===|
    """

  expect run(each(any_options), input)
    == refusal("line 10: Ben in Inn: a bar has to end with L or R, for the exit side")
}

test "a bar that runs on into headings with no rows is reported ahead of them" with scenarios {
  input = """
    packs: 1
    change: 1m
    cross: 1m

    Scene|Harbor 12m  |
    Ada  |        L===|

    Scene|Act Two 12m |
    Scene|Inn 12m     |
    Ada  |===L        |
    """

  expect run(each(any_options), input)
    == refusal("line 6: Ada in Harbor: a bar has to end with L or R, for the exit side")
}
