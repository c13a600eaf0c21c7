// Which rows are the same actor, and who is in the cast.

import server/scenarios
import ../main { all_miked, refusal, run }

test "a no-break space in a name doesn't get a pack taken off its actor onstage" with scenarios {
  input = """
    packs: 1
    change: 2m
    cross: 0s
            |A 4m|
    Mary Ann|===L|
    Ben     |    |
            |B 4m|C 4m|
    Mary\u{a0}Ann|---L|    |
    Ben     |    |===L|
    """

  ended = run("", input)
  expect ended.exit_code == 1 and ended.stdout.contains("with 0 swaps")
}

const misspelled = """
  packs: 1
  change: 2m
  cross: 1m

  Scene     |Harbor 10m|
  Katherine |=========L|
  Ben       |          |

  Scene     |Inn 10m   |
  Katharine | ------L  |
  Ben       |   L===L  |

  """

const not_in_cast =
  "has no row under the first headings: check the spelling, or add a row there, even a blank one"

test "a misspelled name doesn't get a pack taken off its actor onstage" with scenarios {
  expect run("", misspelled) == refusal("line 10: Katharine {not_in_cast}")
}

test "a later row outside the cast is refused, even if it's blank" with scenarios {
  input = """
    packs: 1
    change: 2m
    cross: 1m

    Scene |Harbor 10m|
    Ada   |====L     |
    Ben   |          |

    Scene |Inn 10m   |
    Ben   | L===R    |

    Scene |Storm 10m |
    Ada   |   ===L   |
    Benn  |          |
    """

  expect run("", input) == refusal("line 14: Benn {not_in_cast}")
}

test "first headings with no rows don't pass the cast on to the next" with scenarios {
  input = """
    packs: 1
    change: 2m
    cross: 1m

    Scene |Overture 4m|

    Scene |Harbor 10m|
    Ada   |====L     |
    """

  expect run("", input) == refusal("line 8: Ada {not_in_cast}")
}

test "a blank first row lets an actor come on later, or stay out of the plan" with scenarios {
  input = """
    packs: 1
    change: 2m
    cross: 1m

    Scene     |Harbor 10m|
    Mary Ann  |====L     |
    Ben       |          |
    Cover     |          |

    Scene     |Inn 10m   |
    MARY  ANN | ===R     |

    Scene     |Storm 10m |
    ben       |   L===L  |
    Mary Ann  |       --R|
    """

  stdout = """
    Every speaking appearance has a microphone.

    1 of 1 pack in use, with 1 swap. A change takes 2:00 and a crossing 1:00.

    CHART BY MICROPHONE
    = speaking   - silent   . worn offstage   * swap   ! speaking with no microphone

                      |Harbor 10m|
                      |0:00      |
    Pack 1  Mary Ann  |====L.....|

                      |Inn 10m   |
                      |10:00     |
    Pack 1  Mary Ann  |.===R***  |
            Ben       |     ***..|

                 |Storm 10m |
                 |20:00     |
    Pack 1  Ben  |...L===L..|

    BEFORE THE SHOW
    Pack 1 onto Mary Ann

    STAGE LEFT SWAPS
    Start   Done  Scene  Pack  Job                                  First due on
    15:00  18:00  Inn       1  FROM RIGHT (off Mary Ann), onto Ben  Ben at 23:00

    STAGE RIGHT SWAPS
    Start   Done  Scene  Pack  Job                               First due on
    15:00  18:00  Inn       1  Off Mary Ann, CARRY LEFT for Ben  Ben at 23:00

    """

  expect run("", input) == all_miked(stdout)
}

test "two spellings under the first headings are two actors" with scenarios {
  input = """
    packs: 1
    change: 2m
    cross: 1m

    Scene     |Harbor 10m|
    Katherine |=========L|
    Katharine |          |
    Ben       |          |

    Scene     |Inn 10m   |
    Katharine | ------L  |
    Ben       |   L===L  |
    """

  stdout = """
    Every speaking appearance has a microphone.

    1 of 1 pack in use, with 1 swap. A change takes 2:00 and a crossing 1:00.

    CHART BY MICROPHONE
    = speaking   - silent   . worn offstage   * swap   ! speaking with no microphone

                       |Harbor 10m|
                       |0:00      |
    Pack 1  Katherine  |=========L|

                       |Inn 10m   |
                       |10:00     |
    Pack 1  Katherine  |**        |
            Ben        |**.L===L..|

    BEFORE THE SHOW
    Pack 1 onto Katherine

    STAGE LEFT SWAPS
    Start   Done  Scene  Pack  Job                      First due on
    10:00  12:00  Inn       1  Off Katherine, onto Ben  Ben at 13:00

    STAGE RIGHT SWAPS
    None.

    """

  expect run("", input) == all_miked(stdout)
}
