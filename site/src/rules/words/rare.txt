a aba ad ain alt am an ane arks ashed at ave awing ay bah baned bani barre bas bast baster bated
bater baters bates bating bawd be ben bey bi bier biers bing blag blat blet bock bod bods boll bos
bot bower bowsers bracts brad brads brans brig bro bros bur burs by cad cadent cam cams cant caret
carets carless carr carte castes cate cation caver cavers cawed cered cess chi chirr chub codded
cods coked col coled com coned cor cos coted coved cred creme crus cud cur curded curies cuss dal
decal dee dees def defat deice del dere dins dis dit dits do doge doges don dona dos doss dow dowed
dram dun dured ed en endued enured er ern errs fa farer fatly fave fess fest fet feted fice fid fie
fil filer filet fiz fogy fora fores funder gad gages gamb gan gar gat ged gest gled go gran gyre ha
haed haes haled haler haling hamed hared hast he heaver hes hest hi hied hist ho hod hoer hoked hon
hoper hos id in inure it la lam lama lander lant lar lea lear leat lien lier lin ling lins lo loon
luting ma mage mana maned manged mar mas me medial meds meed meg mell mels mems mewed mewing mi
minis minster minter miter mo mod mods moly moms mooch mor mos mot my nae nave no obits ole on oot
op ope or orate ose ow pa pacs para paras pares parr pars pas pastis pate pated pean peds pell pend
pents pes pi pic pice pied pily plat plats plier potage prate pree prese priers profs prole puller
pur pus quin rad raled rand raying re reamed reamer rearm rec rector ree rem renal rep resit ret
rete rill rin rive rives roo rota rube ruble ruck ruffed ruing rums sable sain sal sashed sating
scad scarer scot seamer ser sere sh sha shad shaw shay shill shog sice sine sines sis sitable sited
siting slag slating slier snog so sol soling sone sop soring sot spae spale spales spang spay spired
spited sprag sprit stager stang starer stat stater suable suer suppler ta tace tain tam tamp tangs
tarn tars tas tasers tat tate tater tats tatter tau ted tele tels tet thee thro thy ti tic til tines
ting tings tis to toms tong tor tory tret trice trowing tun tuns tut ugh um up us verts vide vier
vis vita wales wast wat we wen wens whin whit wiling winy wis wising wist wooshed writ writs ye yea
yeas yens yon
