abalone acetone acrid allergy alone amble amiable amicable amount arable armoury astride avoid
babbled baffled bailed bailing balked ballad ballast ballot bandied bandit banish banister barber
barged barked barking barman baron barred barreled barren barring barrow barter bashing basket
bathers bathes bathing battled bawled bawling beard bearing beast bedhead bedroom bedside began
beggar behind bellow below benefit beret beset betray beyond billow biters bitter blared blaring
bleat bloat blowing blunder bluster boards boast bobcat bodily bollard bombard boost booths borrow
botany bowered boxcar brackets brandied brands bread breast bridge bridle brigade brigand broad
browsers bullock bulrush burden burdens burly burnout burnt burrow burst bushy busily busking campus
cannon cannot canopies canyon capers carat carded career careers careless carers caress carpet
carpeted carpets carried carrot carrycot cartage carted carved casket casters castle caterer caverns
chagrin chariot cheap cheat cherub chirrup citrate clashed clawed clawing clean cleanser clique
clothes coast cobalt coddled coders coffin colander combat cooked cooled copied coral corded cordial
corked corned cornered corporal corral could cousin covered coverts coveted coward crashed cream
crease cremate croup crowed crowing crustily curate curated curbed curdled curled curried curries
curse cursed cursive curve curved cutely cuticle cutter cyclone deacon decadent decimal defeat
deport deprive deprives derive descent despot device dietary diners dinghy dioxide dirge discuss
diverts divide divided divine dodge dominate donate donating doodle doodling dosages double doubling
doubting douse dread dream dunce eleven emulate endured erasers events exposure facet failed fallout
farmer feasted fetched fickle fiddle fiddled figure filled fillet filter finery finest finger
firmest first fishery fizzled flair flaky flashy flatly flavour flavours float flounder flour
foggily foiled footrest forage forages force forecast foremost forgave forge forgive formula fortify
fortune fossil freight friend friends furry gaggles gambit gamble garble garland garnish goodly
graders grain gratin gravelly gravity groin grout guest gyrate halting hamster handled hardily
harmed harped harried hastily hatches hazard healer hearths heartily heater heather heavier heifer
helium hiders hobble hoist homage honest honestly honked hoover hopped hopper hosted hotpot house
hover however hunger injure insure iterate laird lambada lattice leanest leant learner learnt least
legend licked likened likeness limited limped linden linked linseed livened location locust lopping
lurking macaroon maiden mallet manage mangle mangled mangy manly margin market mascot meadow meant
medical mellow mental meowed meowing minced minded minister minted models modems modestly monitor
mooched moodily mooned moored mopeds mould native newest newsboy notation notepad notion operate
orbits packet packets paint painted palace palaces palate pamper panels pansies parades parent
parents parkway parole parrot parrots partly pastels pasties pastimes pastries pastry pastures
patient patients pauper peanut pearls pedal pelican pellet pendant pepper perkily permit pester
petal pewter pickle pierce pilot pirate plain plains planet planets pleasure pleat pliant pocket
poplar poppet popular portent postage potluck pound preclude presents pretty pricey primate primers
profess propose prowls pullover pundits punnet purpose pursue quintet racking raisin rangers rapid
rattled reactor rearmed reboot recap refuse regiment regulate reigned reload remind rental replay
resent resident retrain retread rewind riddling riders ripeness risking roadster robot rocketry
roost rotate routers rowan rubble ruffle ruffled ruining rumble rumbled rumpus russet rustle rustled
saloon salting saluting salvage sampling scalded scarier scream scrum seaport secret sedating select
shackle shadow shady shaky shanty shiners shinny shone shoot shore shove showed showered showing
shrank shrill shrine sifting sighting sincere singers single singles sirens sitting skein skiers
skimps skylight slanting sleight sloop slowed slowing snowed snowing soiling solid soloed solved
sorcery sparers sparkle sparkles sparkly sparks sparring spearing spirit spirited splash splashed
splat splice split spoilt spoon spotlit sprain spray spraying sprite stacking stagger stair stalking
staring starling starlit starring starry starter starting statutes stealing steering stipend
stirring stolid stoop storage storing stowed stowing strain strand stray stream streamer strewing
struck strung sturdy subway suitable summit sunlight sunlit sunset suntrap supine supplier support
surge suspend sweat sweatier swoon tamper tangos tapers target tartan tattler taunt tavern teasers
teensy tensile tenths terrace theatre theme theory there thorough thrash threat threats three thrice
thrill throat throng through throwing tickle timber tingles tipsily tirade tongue tonne totems
travail treat trout tryout tubers tuners turban twain unusable virtual vista wagers wagoner wanted
warbles warden wardens warmly warty washday wastage watcher watery weary whinny whiskery whither
wildest willing wilting winched winches windily winding window windowed winery winking winning
wintry wishing woodman woodshed woodsy workman worse worsen writers yearns
