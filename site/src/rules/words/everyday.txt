able ace aces acid acne actor age ages aid aide ail air ale all alley ally aloe and ant any are arid
arm armed armory army ash ashy aside ate atone aunt avail avid awed bad bade bag bail bait baked
baking bald baled baling balk ball ban band banded bands bang banter bar barb bard bards bared barer
baring bark barn barrel bars bash basing bask bat bath bathe baths bats batted bawl bay bead bean
bear beat bed beds bee beet befit beg behead being bell bend bent beside best bet bets bide bill
bind bit bite biter bites bits blast bled bling block blog blot blow bluer blur boa boar board boars
boas boat bob body bold bomb bond bony boo boom boos boot boots bored bout bow bowed bowing box boy
bra bran brand branded bras brats bray bred bride brie bring broom brow brows browse browses brush
buck bug bulk bull bun bung buns bunt burn burns burr bury bus bush busing busk bust buster busy but
buy cable cage camp camps can canes canoes canon cans cap cape capes caps car card care cared carer
cares carp carped carps carry cars cart carts case cashed cask cast caste casts cat cater caters
cats cave caved caves cawing cease cent chain chap char chart chat chin chip chirp cite clad clan
clang clash claw cleaner cleans clear cling clone clot cloth cloths clots clue coal coat cob cod
code coded coder codes coed coin cola cold colder colt comb con cone coo cooed cook cool cop coped
copies cord cored cork corn corner cost cot cots coup cove cover covers coves covet covets cow cowed
cowing cram crash crate crated create cress cried cries crop crow crowd crust crusty cub cubed cue
cued cues cup curb curd cure cured cures curl curs cut cute cuter cutie cycle dad dam date dating
day dead deal dean decade decant decent deft den dens dent depot derives dial diary dice did die
died diet din dine dines ding dingy diode dire disc discs discus dive dived diver divers dives doe
does doing dole doling dome done dong dose doses dot dote doting doubt drive drives dry due dune
ease east eat eats eight elate elven emu end ended ends era eras erase erases ere eve even evens
ever eves expo expos expose fact fad fail fair fall far farm fast fasted fat favour favours feast
feat fed feed fend fends fetch fiend fiends fiery fig fight file filed fill fin fine finer fir fire
firm fish fishy fist fit five fizz fizzed flat flavor flavors flay fled flours flout fly foe foes
fog foggy foil foot for fore forest forges form fort forte forty founder four fours fret fried fries
fright fry fur furs fury fuse gable gag gags gain gait gale gales game garb garish gas gash gate
gave get gin git give gland godly goner goo good goody gout grad grade grades grads grate grave
gravel gravely gravy gray grin gust gut had hag halt ham hams hand handed hang hard hardly hardy
harm harp has hasty hat hatch hater hates hating hats hay head heal hear hears heart hearts hearty
heat heath heaths heir helm hem her hers hid hide hides hind his hob hoe hoed hole holy home hone
honed hones honesty honey honk hoot hop hoped hose hosed host hot hotly how huger hum hung ice idle
ill imps ion irate ire its king lace laces lad laid lamb lambda land lard lash lashed last late
latte lay lean leaner learn led leer leg lend lent less lest let lice lick lid lied light like liked
liken likens likes limed limit limp lined linen link lion lit live lived liven load lock log lone
long lop loping lost lot lotion lout lover low luck lug lung luring lurk lust mad maid main male
mall malt man mane mange many mark maroon mart mast mat mate may mead meal meat medal medic men meow
met metal mew mid mind mined miner mini mint mister mode modes modest modesty mold moo mood moody
mooed moon moor mop mope mopes mops most mostly motor mow mowed mowing naive nation nest net nets
new news newsy newt nod non noon not note noted nut oat one opera oral orb orbs ore our ours out
over owed owing owls oxide pace paces pack packs pact pacts pad page paid pain pained pains pal pale
pales pals pan pane panes pans pant panted pants paper par pare park parky part parts party pass
past paste pastes pasts pasty pat patent patents pats pay pea peal peals pear pears peas peat pecan
pedant peer pelt pen pent pep per perk perky perm pert pest pet peter pets petty pew pick pie piece
pier pies pile pin pine ping pins pint pit pits place places plan plane planes plans plant plants
plate play plea pleas please plot plover pluck ply pock pod poet polar pole pond pop port pose post
pot potent pots prelude presets press prey pries prim prime primes pro prof prop pros prose prow
prows prude pry puck pull pun puns punt punts pure purse put puts quiet quint quit race racing rack
rag rage rages raid rain raking ran rang range ranges rank rap rash rat rate rated ratted ray react
read real ream reap rear reared recast red reed ref regent regime reign rein reined relate relay
rend rent rents repay reply reread reset reside rest retain retry reuse rice rid ridding ride rides
riding rids rig riling rind ring riot ripe ripen ripens rips rising risk rite road roads roan roar
roaster rob rock rockery rocket rocky roe role room root roster rot rote rots rough rout route
routes routs row rowing rub rue rued ruff rug ruin rule ruled rum rump rumps rung ruse rush rust
rusted rut sacking sag sage sages sale salon salt salve sand sang sank sap sapling sash sat savage
say saying scald scaled scam scar scent scram scum sea sealing seam searing seat seating sect seed
send sent set sewing shack shale shank she shed shin shine shines shins shiny shod shoe shored shot
show shower shred shy side sift sigh sighing sight sill silt sin since sing singe singes sings sins
sir sire sires sirs sit site ski skies skim skims skin skips skis sky slang slant slash slashed slat
sled slice slid slight sling slit slog slop slow sly snow sod soil sold soled solo son song soon
soot sore sorry sort sow sowed sowing soy spa spar spare spares sparing spark sparky spars spas spat
spaying spear sped spend spice spied spilt spin spine spit spite sport spot sprang spring spry spy
spying stable stack stag stage stain staking staling stalk stand star start states stating stats
statues status stay steal steam steamer steer stewing sties sting stir stop store stow strap strew
string stuck study stung sty sub suck sue suet suit suite sum sun sung suns sup super supper sure
swat sway swear sweater swing table tail tamer tan tang tans tap tape taper tapes taps tar tart taut
tea tears teas tease teases teat teats tee teen teeny ten tens tense tent tents tern that the they
thing thong though throw tick tide tie tier ties tile tiles till timer times tin tinges tins tip
tips tipsy tire toe ton tone tot tote totes tots tough tout towing trace trade trail train trap
trash tray tread treats tree tries trill trot trough try tub tube tubes tubs tune tunes turn twin
unable under usable use via vial vice vine viral visa wad wag wage wager wages wagon wags wan wand
waned want war ward wards wares warm warn warns wars wary was wash washy waste watch water way wed
west whiny whir whisk whiskey whisky whiter why widest widow widowed wig wild will wilt wily win
winced winces winch wind winded windy wine wined wines wing wining wink wins wiry wish wit wither
woe woman won woo wood wooded woods woody wooed wore work worn wow wowed write writes wry yarns year
years yes
