ABBEY ABBOT ABODE ACORN ACRES ADDER ADOBE ADORE AGATE AGILE AGLOW AISLE ALBUM ALDER ALERT ALGAE
ALLEY ALOFT ALOHA ALONE ALOUD ALPHA ALTAR AMBER AMBLE AMITY AMPLE ANGEL ANGLE ANISE ANKLE ANTIC
ANVIL APPLE APRIL APRON ARBOR ARENA ARGON ARISE AROMA ARROW ASHEN ASIDE ASPEN ASTER ATLAS ATOLL
ATTIC AUDIO AUNTY AVIAN AWAKE AWARD AZURE
BACON BADGE BAGEL BAKER BALER BALMY BALSA BANJO BARGE BARON BASIL BASIN BASTE BATCH BATON BAYOU
BEACH BEADS BEAMS BEANS BEARD BEARS BEAST BEECH BEETS BELLE BELLS BENCH BERET BERRY BERTH BERYL
BIRCH BIRDS BISON BLADE BLAME BLAND BLANK BLARE BLAST BLAZE BLEAK BLEAT BLEND BLESS BLIMP BLINK
BLISS BLOCK BLOOM BLUES BLUFF BLUSH BOARD BOAST BOATS BONNY BOOST BOOTH BOOTS BOUGH BOUND BOWER
BRACE BRAID BRAIN BRAKE BRAND BRASS BRAVE BREAD BREAK BREAM BRIAR BRICK BRIDE BRINE BRINK BRISK
BROAD BROOK BROOM BROTH BROWN BRUSH BUDDY BUGLE BUNCH BUNNY BURST BUSHY
CABIN CABLE CACAO CADET CAIRN CAMEL CAMEO CANAL CANDY CANOE CAPER CARDS CARGO CAROL CARVE CASTE
CATCH CEDAR CELLO CHAIN CHAIR CHALK CHAMP CHANT CHARD CHARM CHART CHASE CHEEK CHEER CHESS CHEST
CHICK CHIEF CHILL CHIME CHINA CHIRP CHIVE CHOIR CHORD CHORE CHUTE CIDER CLAMP CLASH CLASP CLASS
CLEAN CLEAR CLEAT CLEFT CLERK CLICK CLIFF CLIMB CLOAK CLOCK CLOSE CLOTH CLOUD CLOUT CLOVE CLOWN
CLUMP COACH COAST COCOA COMET CONCH CORAL CORGI COUCH COUNT COURT COVER CRACK CRAFT CRANE CRATE
CRAVE CRAWL CREAM CREEK CREEL CREEP CREPE CRESS CREST CRISP CROAK CROCK CROFT CROOK CROSS CROWD
CROWN CRUMB CRUST CUBBY CUMIN CURIO CURLY CURRY CURVE CYCLE
DAILY DAIRY DAISY DALES DANCE DANDY DEALT DECOR DELTA DENSE DEPOT DIARY DIMLY DINER DINGO DITCH
DITTY DIVER DIZZY DODGE DOLLY DONUT DOUGH DOVES DOWNS DOWRY DOZEN DRAFT DRAIN DRAKE DRAPE DRAWL
DREAM DRESS DRIFT DRILL DRINK DRIVE DROLL DRONE DROVE DRUID DRYAD DUCHY DUCKS DUNES DUSKY DUSTY
DUVET DWELL
EAGER EAGLE EARLY EARTH EASEL EAVES EBONY EGRET EIDER EIGHT ELATE ELBOW ELDER ELECT ELFIN ELITE
ELOPE EMBER EMERY ENJOY ENTER ENTRY ENVOY EPOCH EQUAL ERASE ESSAY ETHER ETHOS EVENT EXTRA
FABLE FAINT FAIRY FAITH FANCY FAUNA FEAST FENCE FERNS FERRY FETCH FIELD FIERY FINCH FIRST FJORD
FLAIR FLAKE FLAME FLANK FLARE FLASH FLASK FLECK FLEET FLICK FLING FLINT FLOAT FLOCK FLOOD FLOOR
FLORA FLOSS FLOUR FLUFF FLUKE FLUME FLUTE FOAMY FOCUS FOGGY FOLLY FORAY FORGE FORTE FORTY FOUND
FOUNT FOXES FRAME FRANK FRESH FRIAR FRILL FROCK FROND FRONT FROST FROTH FRUIT FUDGE FUNNY FURZE
FUZZY
GABLE GALES GAMUT GATES GAUZE GECKO GEESE GENIE GHOST GIANT GIDDY GLADE GLARE GLASS GLAZE GLEAM
GLEAN GLEBE GLIDE GLINT GLOBE GLOOM GLORY GLOSS GLOVE GNOME GOATS GOOSE GORGE GORSE GOURD GRACE
GRADE GRAIL GRAIN GRAND GRANT GRAPE GRASS GRATE GRAVY GRAZE GREAT GREBE GREEN GREET GRILL GRIND
GROOM GROUP GROVE GROWL GUARD GUAVA GUEST GUIDE GUILD GULCH GULLS GULLY GUSTO GUSTY
HABIT HANDY HAPPY HARDY HARES HARPY HASTE HATCH HAUNT HAVEN HAZEL HEARD HEART HEATH HEDGE HELLO
HERBS HERON HILLS HINGE HIPPO HITCH HIVES HOBBY HOIST HOLLY HONEY HORSE HOTEL HOUND HOUSE HOVEL
HOVER HUMID HUNCH HURRY HUSKY HUTCH
ICING IDEAL IDLER IDYLL IGLOO IMAGE INBOX INDEX INLET INNER IRATE IRONY ISLET IVORY
JAUNT JAZZY JELLY JETTY JEWEL JIFFY JOINT JOIST JOKER JOLLY JOUST JUDGE JUICE JUMBO
KAYAK KETCH KIOSK KITES KITTY KNACK KNAVE KNEAD KNEEL KNOLL KOALA
LABEL LADEN LADLE LAGER LAKES LAMBS LANCE LANES LAPEL LARCH LARGE LARKS LASER LASSO LATCH LATER
LATHE LATTE LAUGH LAYER LEAFY LEARN LEASE LEASH LEAST LEDGE LEEKS LEMON LEMUR LEVEL LEVER LIGHT
LILAC LIMES LINEN LINER LIONS LITHE LIVER LLAMA LOAMY LOBBY LOCAL LOCKS LODGE LOFTY LONER LOOSE
LOTUS LOVER LOWER LOYAL LUCKY LUNAR LUNCH LUPIN LYRIC
MACAW MAGIC MAIZE MAJOR MAKER MANGO MANOR MANSE MAPLE MARCH MARES MARSH MASON MATCH MAYOR MEDAL
MELON MERCY MERIT MERRY METAL METER MIGHT MIMIC MINCE MINER MINOR MINTY MIRTH MISER MISTY MITRE
MOCHA MODEL MOIST MOLAR MOLES MONEY MONTH MOORS MOOSE MORAL MOREL MOSSY MOTEL MOTOR MOTTO MOUND
MOUNT MOUSE MOUTH MUDDY MULCH MURAL MUSIC MYRRH
NACRE NAIAD NANNY NEEDS NERVE NESTS NEVER NEWTS NICHE NIECE NIFTY NIGHT NOBLE NOISE NOMAD NOOKS
NORTH NOTCH NOTES NOVEL NUDGE NURSE NUTTY NYMPH
OAKEN OASIS OATEN OCEAN OCHRE OFFER OLDEN OLDER OLIVE OMEGA ONION ONSET OPALS OPERA ORATE ORBIT
ORDER ORGAN ORIEL OSIER OTTER OUNCE OUTER OVERT OWLET OWNER
PADDY PAINT PALER PALMS PANDA PANEL PANES PANSY PAPER PARKA PARSE PARTY PASTA PASTE PASTY PATCH
PATIO PAUSE PEACE PEACH PEAKS PEARL PEARS PEATY PECAN PEDAL PENNE PENNY PEONY PERCH PERIL PERKY
PERRY PESTO PETAL PHASE PHONE PHOTO PIANO PIECE PIETY PILOT PINCH PINES PINTO PIPER PIPIT PITCH
PIVOT PIXIE PIZZA PLACE PLAID PLAIN PLAIT PLANE PLANK PLANT PLATE PLAZA PLEAT PLUCK PLUMB PLUME
PLUMP PLUSH POEMS POETS POINT POISE POKER POLAR POLES POLKA PONDS POOLS POPPY PORCH PORTS POSER
POSSE POUCH POUND POWER PRANK PRAWN PREEN PRESS PRICE PRIDE PRIME PRINT PRIOR PRISM PRIZE PROMO
PRONE PROOF PROSE PROUD PROWL PRUNE PSALM PULSE PUNCH PUPIL PUPPY PUREE PURSE
QUACK QUAIL QUART QUEEN QUEST QUICK QUIET QUILL QUILT QUIRK QUITE QUOTA QUOTE
RACER RADAR RADIO RAILS RAINY RAISE RALLY RANCH RANGE RAPID RAVEN REACH REACT READY REALM REBEL
REEDS REEDY REIGN RELAX RELAY RELIC REMIT RENEW REPEL REPLY RESET RESIN RETRO REVEL RHINO RHYME
RIDER RIDGE RIGHT RINSE RIPEN RISEN RISER RIVAL RIVER RIVET ROADS ROAST ROBIN ROBOT ROCKY RODEO
ROGUE ROOKS ROOMY ROOST ROOTS ROPES ROSES ROSIN ROTOR ROUGE ROUGH ROUND ROUSE ROUTE ROVER ROWAN
ROWER ROYAL RUDDY RUGBY RULER RURAL RUSTY
SABLE SAINT SALAD SALON SALSA SALTY SALVE SANDS SANDY SATIN SAUCE SAUNA SAUTE SCALE SCAMP SCARE
SCARF SCARP SCENE SCENT SCONE SCOOP SCOOT SCOPE SCORE SCOUT SCRAP SCREE SEALS SEDAN SEDGE SEEDS
SENSE SEPIA SERVE SETUP SEVEN SHACK SHADE SHADY SHAKE SHALE SHAPE SHARD SHARE SHARK SHARP SHAVE
SHAWL SHEAF SHEAR SHEEN SHEEP SHEER SHEET SHELF SHELL SHIFT SHINE SHINY SHIRE SHIRT SHOAL SHOOT
SHORE SHORT SHOUT SHREW SHRUB SIEGE SIEVE SIGHT SILKY SILLY SIREN SKATE SKEIN SKIFF SKIRT SLANT
SLATE SLEEK SLEEP SLEET SLICE SLIDE SLIME SLING SLOES SLOOP SLOPE SLOTH SMALL SMART SMELT SMILE
SMITH SMOCK SMOKE SNACK SNAIL SNAKE SNARE SNIPE SNOOP SNORE SNORT SNOUT SNOWY SOAPY SOLAR SOLID
SOLVE SONAR SONIC SOUND SOUTH SPACE SPADE SPARE SPARK SPATE SPEAR SPECK SPEED SPELL SPELT SPICE
SPICY SPIKE SPILL SPINE SPIRE SPITE SPLAT SPLIT SPOKE SPOOL SPOON SPORE SPORT SPOUT SPRAT SPRAY
SPREE SPRIG SQUAB SQUID STACK STAFF STAGE STAIN STAIR STAKE STALE STALK STALL STAMP STAND STARE
STARK STARS START STATE STAVE STEAD STEAM STEED STEEL STEEP STEER STEIN STERN STICK STILE STILL
STILT STING STINT STOAT STOCK STOIC STOKE STOLE STOMP STONE STONY STOOL STOOP STORE STORK STORM
STORY STOUT STOVE STRAP STRAW STRAY STRIP STRUM STUDY STUMP STYLE SUEDE SUGAR SUITE SUNNY SUPER
SURGE SWALE SWAMP SWANS SWARD SWARM SWEEP SWEET SWELL SWIFT SWING SWIRL SWOON SWOOP SWORD SYRUP
TABBY TABLE TAFFY TALES TALLY TALON TAMER TANGO TANSY TAPER TAPIR TARDY TAROT TARTS TASTE TASTY
TAWNY TEACH TEASE TEDDY TEMPO TENCH TENET TENOR TENSE TENTH TEPEE TEPID TERMS TERNS TERSE THEME
THICK THING THINK THORN THOSE THREE THUMB THYME TIARA TIDAL TIDES TIGER TIGHT TILES TIMER TINGE
TIRED TITAN TITLE TOADS TOAST TODAY TOKEN TONAL TONER TONIC TOOLS TOOTH TOPAZ TOPIC TORCH TORTE
TOTAL TOTEM TOUCH TOUGH TOWEL TOWER TRACE TRACK TRADE TRAIL TRAIN TRAIT TRAMP TRAWL TREAD TREAT
TREES TREND TRESS TRIAL TRIBE TRICE TRICK TRILL TROLL TROOP TROPE TROUT TROVE TRUCE TRUCK TRUNK
TRUST TRUTH TUBER TULIP TUNER TUNIC TUTOR TWEED TWEET TWICE TWINE TWIRL TWIST
UDDER ULTRA UMBER UNCLE UNDER UNION UNITE UNITY UNTIE UPPER URBAN USHER UTTER
VALES VALET VALID VALUE VALVE VAULT VELDT VENUE VERGE VERSE VETCH VICAR VIDEO VIGIL VILLA VINES
VINYL VIOLA VIPER VISIT VISOR VISTA VITAL VIVID VIXEN VOCAL VOICE VOLES VOWEL
WADER WAFER WAGON WAIST WALTZ WASTE WATCH WATER WAVER WAVES WEALD WEARY WEAVE WEDGE WEEDS WEIRD
WELLS WHALE WHARF WHEAT WHEEL WHELK WHILE WHIRL WHISK WHIST WHITE WHOLE WHORL WIDEN WIGHT WINCE
WINCH WINDY WISER WISPY WITCH WITTY WOODS WOODY WORDY WORLD WORTH WOVEN WRATH WRECK WRENS WRIST
WRITE
YACHT YARDS YARNS YEARN YEAST YIELD YODEL YOUNG YOUTH YUCCA YUMMY
ZEBRA ZESTY ZIPPY
