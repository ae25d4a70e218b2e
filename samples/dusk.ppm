P6
96 64
255
Zo¼[m½\n½[o½Zl½Yl»Wm½Yn»Yn¿XmºYj»[j¿Zm¾Zo½Ym¼Yl¿Wl¼VpºYmÀWo¼Yl¾Xm¾\jÀ[m¾Yp¾Ym½YlÁWh½Yn½Yn¿YmÀZlÁ[m¼Zl¼Xm¿Yk¿Zo¿Ym½XoÀZm½Xl½Xm»Zn¼Vm¿Xm½Zl¿Yo¾Yk¼Yn¾Xn¿Ym½[n¼Zm¼[o¼Zn½Yo»Zo¾Wn¼Zn¾Xm¿Xn¾Yq¾]jº[n½Yk½Xm¿Zn¼Yn½[lÀXo¼\n¾[m¼Vo¼YmÀWn½Zk½[pÀXn½Wk¿Zm¿Xn¾Yn¾ZnÀYo¾Yo¼[l½Zo¿[m¼Zn¼[n¼Zl¼Zk¾Wo¼Zk½[n»[o½_m»_q½[l¼[o¹_p¼]o»^o¼\r¼_qº[q»]n»[o»]k½^lº]p»_oº\pº^p¼_n»\n¹\m¹]o»_p½\l¼^p¼_n¼\k»_l½\n»]m»^pº_r¿[o¹^pº[o¼\n¸\o¼_m¸^n¼^p½_l»`n½]n¾_n½[n½]m¼^q½]n»]q¾_o»^n¼[n½\l»`q»\oº]n¹\nº[p¾]n¼]n½\nº\n¼_p»[oº]p¼]n»]m»^l»[q¼^o¼^l¼^m½^l»]n¼[n¼^o»^l½]m»Zl»\pº[m¾]nº[n¼_p¼\m¸\o»^m½^o¼Znº`n»^m½\oº^k¼\oº]o¼^p½`n·bo»anºdp¸_q¸`q¹ao¸apº`pºaq»ap¸ap¹_q½apº`p¸`p¹ao¹_q¹aqº_pº_l¹aq¹ap»aq¹bpº^p¹`rº`o¼bq¸cq¹amº_q¸`p¹_pº`n¹_o¹ap·ap¸as·^q¸cn¸bqºap¸`rºapºbp¹at¹cnº_n¸`pºao½aq¼bqºcn¸am¸bo¹bnº`n¹ao¸brºan¸_pºbp¹apºco¼^m·_p¼`r¹an¼ao¼aq¹_n¹cq¹bo»aoºao¹br¸]s¹`q¸bn¹_r¹br·`q¹aqº`pºap·cp¹ap¹_p»aqºas¸aqº_n»_pºam¶ao¹dqµbr¶cn¸bp¸erµ`p¶cr·cr·ds´fs´dqµcp·cn¹fp¸go¶dr¶bs¶eu¶dr·eq»er·eo¶eo·dp»er¶dq·eu¹gs»co·eq¶et·ds¶dr³gq¸erµgr·io¸doºbq·ep¹eoµeo¸ep´br¶gp·eq·fq·dt·fm¶cq¶cq¸fp¸cr¶fu¶fo¶hq¸bq¶fp»cr´ds·br¸esµgr´gp¸ap´fq¶ds¶eo´dq·fp¶er·en¶bq¸br¶dp¸cn·dr¸bq·dq·cq¸cqµcp·gq¸eq²dqµdsµdr´cr¸frºeo·er´ep·fq¶dpºfr¶cq´ipµhqµiuµks´irµitµftµgq¶hsµjrµht´gr´gp¶jq¶fq´hs²fr´kr´jn²lqµhq´ft¶iq²gqµeqµir³gu¶gu´hq·hr³fsµjq´it´js¶ht´htµhtµho´iq´hr¶ir¶gqµir³gs¶kr´et¶hq±iq·it´jp·hq´fs´fr´hs·iu±ht³hs²gs´jvµfr´fr´gt¶irµhs³ct´grµguµhqµirµfs³gqµjs³ht¶iq´grµhr¶grµfq³frµhs³kt³grµir±lt¶gr¶gtµjr·ftµgt´it¶kt¸isµhpµfr´gqµht¶ms²jr´ks²ns´ku±iu²lu´lr±lt³lr²mr²mv³lr²jt´lu±jv´jt±kt´jr³kv±ko´mt²hq²nu²lt³js´ms¶ls´msµmt´ms´ks³js±msµnr³ks´nwµjs²kt³ks¶mw²nv´jt±js³ks³kt´lt±ks´it°ls³mv±lq²ju²lr²jt°lu¶nu´ns³is´it²kt³js°ns´jv´lt³js²lv´lt²kq±js²lu´ks²lr°ku´lq²muµjt°ks´lq²lv±js´kt³ju°ns±jr±jr²ls³jt²jt²ks³js³lu¶jt²nt°mt²lt±ow¯nv¯ou¯os°pu±pv¯ow°ou¯pu°pv®nt®px²qr°mv°ou±rw²mw°mu°ov®pv¯qt¯qu®nv¯nu°ns±qq±qs²mv³qq°nu²pw®nt±qs¯ps±nu³ou¯pw±mu³nt¯ns®pu­nt¯ot±mt°ot¯ow¯mu¯pv³or³pw°ou®qt¯ps²nx²pu°nr¯nt°ls¯nv´ov°pw±pu¯qt³mu³nu³pt°pt°os³nu°qt³rv®mt±pw±ou­qr­nt®ou±pt°qt°lu³pt²qw¯mv±ps²rw´pu³qq®pt³rw°ov°pu²ot¬ms±mt±pv±qt²qu¯tv­qr«us¬pu®rt®qv°qv­rt®sx²qx­rt¯uv®qu¬ss²uu­rv®vu«sw­tv­st­ux¯sv¬su­uu®sw®sv®rt°qx±rt­rx­qs®sx¯sv²uw®rv®su±qw¯tx¯sx°sw¬ss°rw¯rw±qy¯qv¯tu®sv±tw­qt®tx°rv±sw¬qu®tv¬vw¬uw®sw«tv¯ru±nx°pv­rt¬sv¯tu±ut®rw­uu±ry¯tv¯qv­ru¯sv¬tu®sv®ss¯rw®rx®tw¯tw­rx®rv°rv­rw­sv¯sw­ow±rv¯rv®tv±qu¬sv®tu¬vv­tv­sx¯vz«vxªwx­wzªvv¬wv­xwªwx«uvªwy¬uw¬yw­vy«ww­tw®wv°ww«uy®yv©su«uu­ux®uv®tvªvv¬vy«vx«uw«wvªwv«vy­ww«yy«xu«uy¯vv®uyªxv®vv¬sw­zu®xx«wv¬uv¬uu¬wx­yw®ux­yv¯vv©xv­wx¬uv¬wv­su­wz®uu¬vx«uv¬uw­vu­wv«tvªtv¯xv­vw©vu«vr¨wy­uv­vt­uw©uy«wz¬vw­wx®wy«vx«tw«wy«uw«uy­ww­vz¬vx¯txªtv­tv¯xw­vv«xv¬uu¬yu¬xx¬wx¬uv©zx©ww§{v«xyª{x§zw§xy«zy«yx©yxªyx«yy¨y{©|u¦zx¦{y©{yªyy©yvª|w©xx«zy«xw«ywªzz¨zy¥{x§}yª}z¨z{¬|x«yx«zy©z{«{v©{v©yz§yxªwz«|y«yx¨zv«{wªww©xw©yw¨wy©|v©{z«{vª}uª}wª}yª{x«zy¨zx¦{x©xx¨{{©yx©{uªzw§{zª{yª{w«vz¬|w©{wªz{©yy«yv¨wx¨zv©{w«zw©zw©zu­{z­{x©{z¨}x¨|w«xy©|v©xy¨yx©zy§{w¨|w©{w©yx¨{x«zw«yz©yx­{xªy¥|y¦}|§}z©€z§}x§z¨|y¦€y§}y¨}z¨z¨}y¤|y¤{¨w¨~yªz¦~z¨{x©~y§y|¥|zªy¦~z¥w¨~{¨z¦}|¥y¥|z£{§}z©|y¨{z§x§~z¦y¨~z¨|{§~z¦~z¥}y©}z¨|x§|¨}y¨€y§€y§|{§{v¨}z¨€|¦}x©{z¥{¥}y¥x©~|§z§z§~w©€w¨}x©€z§€y¦}{¨~y¨}|§||¨}z¨zy©x§~}¨~y§}y¦}x©~y§z§yw¨}x¥~x¨}y¦~w§}{§~z¤|y¦y¨y¨€{¨{x§~z§|z©}z©}z©|y¦x¦…z¨ƒz§€x§z¦ƒz¦‚y¦€{§ƒx¤z¥{©‚{¤z¦z¤|¥‚}¨{¥x¦|¨€{¥ƒz¨…~¨‚{£x¤ƒ|¤„y¤ƒ}¥‚x§€|¤€|¦y¦ƒ|£{¨z¨z¤ƒz¦€}¦€|¦y¨z¦y§|£}£{§„|¦ƒ|£‚y©ƒz¨€|£{£‚|¨ƒ{§€z§z§y¤€y¤‚z¦€z¦‚z¥ƒz£‚|¥€}§‚{¦„z§~z¦y§‚|¥z¦{¦ƒ{§¤{§x¥|¥~z¦{£|¥€z§‚{¦{¥€|¤„|¥ƒ}¦{¥€y¤z§|¤‚{§‚z¦{¦‚z¦‚{¤‚{¤|¨z¥‚}¦„~¤„|¤„|¢†~¥„z¥†z¥„{£ƒz¥„}¥…|¤‡}£ˆ~¡…¡ƒ}¢‚~£…~¤ƒ¥…{¡†z¦‚}¢ƒ}£†z£„|¤…{£‚{¥„}£ƒ|¤…|¦…|¢†{£„}¤†|¤ˆ{¢†|£|¥…|£„{£‚~¡‡}¢„|¥ƒ}¤„|¢„z¢†}¤„|¤ƒz¡…|¦†x£„}¡‚z¤„}¦ƒ{£†{£ƒ~¤‡~¤†}£„{¤…~£…~¢ƒ¡„~£„|£ƒy¢ƒ{¢†}¢‡ ƒ£…{£†}£„{¥„|£…z§†~¡‚|£ƒ~¡‚¤ƒ~¢„|£ˆ{¢ƒ|¡…~¦„|¢„} ƒz¢„|£‰~¢„{£…}£‡|£…|£†}¤†{£†~£‡{¥†|¤„{¢Š~¡ˆ|¡‡¢‡|£ˆ{ ‡}Ÿ‰|¤Š{ ˆ{Ÿ‹| ‰~¡Š|£Š}¡ˆ|Ÿ‰| ‡}ŸŠzŸˆ}ŸŒ|Ÿˆ€£ˆ}¤ˆ~Ÿ‡~ž‰}¡ˆ~£† ˆ~¡Š|¢ˆzŸŠ}¢ˆ|¥Š|¡‰zŸŠ£‡~¡ˆ}¡†y ‹{ ‰{¡ˆ|Ÿ‰~£ˆ{¡Š{¢ŒŸˆ{ŸŒ} ‰|¤‰}¢Š~žˆ€ ˆ|¢ˆ|£‡¢‰¡ˆ€¡‰} ‰|¢Š~¡‡|¥‡~¡‰|Ÿˆ~¡Š|Ÿ‰}žŠ~£ˆ~Ÿ† …|¡ˆ{¢ˆ ‹~¡ˆ~¡†} ˆ{¡‹|¤ˆ|¡‹{ ‹}¡…~žˆŸ‡€¢‰~¢Š{£ˆ|¡…}Ÿ‹|£Š¡‰{ ˆ|¡‡}¢ˆ~¡Š| ‡|¡ˆ~ž†|¢ˆ¢Œ|Œ{ŸŽ¡~¡‹€›Œ}Ÿ‹~ ‹ ‹{œŠ¢Œ} } Œ}Ÿ ‹~ Ž ‹~¢ŒŸŠ~ŸŽ~¡Ž~Ÿ| Œ}ž‹}Ÿ~žŽ~Ÿ‰ž~¡Œ€žŒ}¡ | ~œŽ{Ÿˆ}¡~ Š~¢Œ~žŒ€ž Œ}ŸŒ} Œ~ž‰~¡Œ~žŠ~žŒ~ Œ} ƒ|¡Ž | ŒŸŽ}œ~ Ž€ ~¡}¡{œŒ€Šœ} ~ ‹~Œ| ~žŒ~œ‹~žŽ€žŒ€ ~ ‹žŒžŠœŒ~žŒ‰¡Œ|¡Œ}›‚ž‹~Ÿ‹}ž}Ž}™ŒžŠ€žŽŸœ€ € Œ}žŒŸ‰~ ~œ‘€›œ‘€šŒžž‘Ž‘}˜ž€žŽ€ž’‚œ‘œŽ~š}›™€ž€ž“€‘œŽ€››˜Ž|œ’€™“›š€ŽŸ€ ~ ’œ~~šŒ€‘€œ‘’›€Ÿ›€œ€œ’œ’ž‘}šŽ€›“žž›~š›‘Ÿ‘€œŽ€ž~›’ŸŽ~š‘~œ‘€œœ‘~žš‘|Ÿž’}~‚›œ‘œž|ž~™Ž}|~›œž‘~Ÿ~œ€œŽœž€šœŽ}ž“ƒœ“‚š“™”‚™•™’›“€š”‚›’™“”€™~™”ƒ›”š“™••„œ’ƒ™”€™”›”€™“€š‘€˜‘€š•€›•€™“™“™’€›”˜‘‚›€™‘‚š”„š‘~”€š“ƒœ’ƒ›“‚œ”œš•˜”€›“~›”€™‘ƒ›”€š•„™”‚›“ž”€™’~›”•™–‚›ƒšœ•€œ“™•~œ“€™“˜“›’˜“š“›”‚š‘š’‚˜“€œ’‚”‚›“‚š‘‚™“œ–€›’‚›”›”œ“˜‘‚›‘€š’š•›’‚™”ƒš“š€˜•€œ”œ”‚š’€™’œ“š“€š‘€œ˜€—˜€—–€˜—˜—ƒ–™˜•‚›˜}˜–™—‚™—ƒ™–˜–ƒ—˜”—ƒ•”„™•ƒ—”€š–˜˜ƒ•˜„™—–•ƒ——œ™ƒ™˜ƒ˜–‚–˜˜–ƒ™”€—“„—”ƒš–€™–ƒ™—†š–ƒ–˜™›‚™—€™–„——‚˜•ƒ™˜•—‚—–„––—™€——™—ƒ—”ƒ——š—‚›–ƒ˜–ƒ˜˜‚™˜€˜™‡™—‚˜—š—™–‚š˜‚™’‚—•š–…›•€™–„™–†›”š”ƒ™•„˜–„š—‚˜—‚˜–‚œ˜„›–—˜‚š˜ƒ——ƒ˜•€˜•€˜—•–€™–—™ƒ–˜‡—™„™”˜—™–˜”†™˜‚š˜ƒ˜“€˜–™›‚•š˜›ƒ–š„˜›…˜šƒ•˜ƒ”š…—™…–ž€—™ƒ•›‚–šˆ˜š•™‚“š…—œ„—›„—›ƒ”œƒ—˜„–›„–™„•œƒ•š˜™‚”˜…–œ„—œ‚™›„–šƒ—˜…•™„•œ„•˜ƒ–ƒ—›‡—›‚•›…”›‚–š‚–™„•˜€•ƒ–™‚˜›‚“›„•š„—™„”›–š…—˜„“—ƒ–™ƒ”™ƒ–™—›—™ƒ˜™‚—š•›…™™—šƒ™™„•˜‚˜˜…—š„•šƒ—™„”š„—šƒ“šƒ™™„–™€–œ„•œ•™†˜š”œ„•›ƒ•›ƒ–œ„–š‚—œ„”™‚˜™„”›…”œ„—šƒ—œ€—œƒ•™‚•œ‚–œƒ–ƒ•šƒ—ž‚’ž„”œ†—ž†”†” ‡•¡ƒ“ƒ’žƒ”…”Ÿ„”Ÿ‡“„”ž„’ž…’›•ž†“ž†” „•Ÿ…’ž‡“¢…” „‘ƒ—‡ž‡“Ÿ†•…•ž…”žƒ”žƒ’Ÿ…•ž†•›‡“Ÿ…“Ÿ‚” „–Ÿ†“Ÿ€•ƒ“œ„•ž‡”ž„’œƒ’œ„“ž„•…’¢„•Ÿƒ–žƒ–…’ž…”žƒ–„”ž…’„’ ƒ“œ†“¡„•Ÿ‚–œƒ—žƒ’ž‡“›–Ÿ…–…•ž†“œ„”œ‡”œƒ“Ÿ„”ž„•…”œ†“†“ƒž‚”žƒ“Ÿ†–Ÿ…•¢‡” †”ž„•œ†”Ÿ…”…’›• †“ž‡“ž…“žƒ’ž„–Ÿ„‘œ†– ƒ•ž…•¢‰’¡† …£„‘¢‡’£ƒ‘ „’£ˆ“£„¡ƒ‘ †’¢ƒ‘¡‡‘¢…” ‡¡„£„ „’£‡ ‡’¢ƒ‘¡‡‘£ƒ‘ …‘¢‚ …£ˆ’ …‘¢‡¢ˆ‘¡‡“£„“ ‡’ ƒ’¢‡’¢„’Ÿ‡‘¤…¡ˆ¡†‘£Š‘£…’¢ƒ‘¢†¢„’¡…’ „“£‡‘¡ƒ‘¥†¢†“ „‘¢†”£‡‘ „–¡ˆ” …’¡‡£†•¡ƒ£†’¡…’žƒ¢‡’¥…’¢…•¢†‘£†¢„’ „‘¡†’ ˆ‘¤‡“ …”¡‰’¡ƒ•¢„£†’¡„‘ ƒ’¡…ŽŸ†‘¡…“¡‡‘¢…¡„’¢…“Ÿ† †’£…‘¤†”¡†’£†’ ‰“¢…”Ÿ…“¦‡¨‡Ž¥†‘¦ˆŒ¥ˆŽ¦†Ž¥ˆ¥‡¥‡¥†“¥ˆŽ£‡¦‡¦„¦…Ž¥‡¥‡¤ˆ¥†§ƒŽ¥‡’§Š‘¦Š¨…§‡Œ¦„£‡¥…Ž¤‡¦ˆ¥ˆ¢ˆ¦‡Ž¥‰‘¦‰¦ˆ’¦‡Ž¤ˆŽ§‡Ž¦ˆ“¥†¦‡¤‡¥‡‘¥†‘¥ƒŽ¥‡¦‰‘¥†Ž¦ˆ©‡Ž¦ˆŽ£‡Ž¥‡¤†Ž¥…¥…‘¦…‘þã•þå”ýã—ÿã–ÿã”þä•ÿã•ÿã–ÿã•¥ˆ¥‡Ž¦‹£…‘¦‰¥„‘¤ˆ‘¥Š¨…Ž¥ˆ‹¤†§‡Ž¤†¥‡¥‡Ž¥‡Ž¥…‘¦†¢ˆ¥…¥‡Ž£‡Ž¦†“£‡¤…£†§‡Ž£ˆŽ£‰‘©‡Ž¬…Ž¬‰Œ¨‡‹©Ž©Š‹ª‹ŽªˆŒ¨‰Œ©ˆ§‰©ˆ‹¨†Ž©‰Œ§ŠŽ­ˆŒ©†ª‰¦‰Œª‰‹§…‹¦‡Œ§†§Šª…Œ¨ˆŽ©ˆŒ©„«‰¨ˆŽ©‰¥†Œ¨‡Œ¨†§‡Œ¨‡Ž¨ˆŒ§‰§…Šªˆ§ˆ‰©Šª‰§‰‹ªˆ¦‡©‰‹¨ˆ¨‡Ž¨ˆŒ©†Œ«†¨ˆªˆ§‡§‹Ž©…Œÿä•þã”ÿå”ÿä˜ýå–þä”ÿã˜ÿã“þä—üâ“ýã•©†‹¨‡Œ¦‰Žªˆª‰©ˆŽ¨‹Œ«‡ª‡©‡§‰Ž«‰‹ªŒŒ¨ŠŠ«„©ŠŒ­ˆ¨ˆ§‰ŽªˆŒ¨‡«ˆ§‡Š§‡©‡Œ¨ˆªŠª‡«‡Œ¬Š‹®ŠŒ¬‰‹¬ˆ‡¬‰¬Œ¬Š‹®‰‹­‰Œ«‹‹®Š‰­ŠŒ­‰‰¬‰ˆ«‡Œ«‰‹¬†¯‹‰¬‰­ŠŒ­ˆ‹¬‰Œ­‰Œ«ˆ‹¬Œ‹¯ˆˆ­‰‹¯Š‰¬ˆŒ­‹‰­‡‹¯‹‹®‰‹¬‰Š¬ˆ‰­ˆŠ¯Šˆ¯ˆ¬‡ˆ«‰Œ­ŠŒ®‹Œ®‰Œ­‹‹ªˆ‹«Œ­Š‰¬ŠŠªŠŒ¬‰Œ«ŠŽ«‹Š¬‰Œ¬†Œ­‡Œýå–þä—ýâ’ÿç•ûç“ýä•ÿã”ýâ—þä”ÿä”ÿå•ûã•ÿæ•«ŠŠ­ˆŽ­‰‹«†Œ«‹‰©‰‹­‡­Š‡¬…Š­ŠŒ­ŠŠ«Š­†‰®‹‹ª‡Œ®ˆ‹«‡Š­‹®‰‹«‹Š­‰‹«‰‹«Œ‹¬‰Œ¯‰Œª‡‹¬†¯‰ˆ /2#.2#-3"+/$+0",3¯‹Œ®‹ˆ°‰Š®‹Š°Š‡°‰³Œˆ­Œˆ¯ˆˆ°ˆˆ³Š‡°‰‰²‹†±‡‰¬‰‰¯Œ‡±ŒŠ¯Šˆ´‹†°Šˆ²Šˆ®‰‰¯‹‡°Šˆ¬‹ˆ¬Œ‡¯‰Š±‹‹®‹‹±Šˆ²Š‹°‰Œ¬‹‹²ŒŠ°Š‡¯‹‰®‹Œ°ˆ†±‹‰¯‰‰°‹‹²‹ˆ±ˆ‹²Š‰®Œ…¯Œˆ²ŠŒ±Šˆþä–üä˜ÿã–ýá”ÿå“ÿå™þæ˜ýá’ÿä”þã•ýã—ÿã”ÿä•ÿã—þã–°Š‹±‹†¯‰‰³‹Š±ˆ‰±‹‰®‡‰°‰ˆ²Š‹¯ŠŠ®ŠŠ¯ŠŠ°ˆˆ¯‰‡°‰ˆ³Ž‰°ˆˆ°Š‹²Š¯‹†³ˆŒ°Œ†°‰‡®ŠŠ±ˆŠ±ˆ",1&+1",3#-5!-3!-/"*0$,4²Œ†³‡µ…´Œ‰µŒ‡±Š†´ŒŠ²Šˆ±„µŽ‡°Ž‡´Š…´Œ„µ‰†´‡´Œ‡¶‰…³Šˆ²Š…²Œ†´‹‰²Œ†³Š„´ˆ‰µŒ‰¶Š…²Œˆ´Šˆ³‹‡´‚´‡µˆ†´‡³…´‹„³Š†²Š†³‡³Šˆ³Œ†´Œ†°‹‡´Œ†´Š†¶Œ…´Œ†ÿã–þç’ýå”üã˜þä”üâ–ûâ”üä•üà•þà”ýä˜þã—ÿä—üâ’üç•þá–ýã—³Šˆ³†³Œ‡³‰µŒ‡³Š†µ‡¯Œ„µ‹†±Šˆ³‰†µ‰Š±‰‰±‰†±‹…³ˆ‡µŠ…´Šˆ´Ž…µ‹ˆ³‰†³Œˆµ‹ˆµŠˆ´Š†#-2*3"-2!,3#,3$-1,1#+4!.1ºŠ„·†·Œ„¸ƒ´Œ·ƒ·‹ƒ¼Œ„¶Œ…¸Ž„¶‹„µ„·‹ƒ¹…¶Œ†µ‹„¹‰µ„·Ž„»„¸Ž†·‹ƒ·„ºŽ†µ„·„·Œ„·Œ†´Ž†¸†¸Ž†¸‹‡·Ž„·Š‡·Š‡´Œ†¸Œ·‹‚¸Ž…¸„·…¶ˆ·Œ…¸„¹Ž…ÿå–ÿã•ÿâ•ÿß—ÿã–ýä•ýç—ýâ•ýå”ÿâ’þá—ÿã–þæ—þå–ÿå—ÿã—ÿå–´…¶Œ†¹Œƒ¹Œƒ¶Ž¸Žƒ´„¹ƒº‹„·‚¸…µŒ„·ƒ¸‡¸Ž„µŽƒ¶‘„¸ƒ·Ž†µˆ·Š†·„µ†·Œ‚¹Ž„!-3 ,3!-2"-4!,2$)1$+/"*0#*2!+2%+3¾ƒ»Ž¼Žƒ»‹…ºŽƒºƒº‘‚!//½€¹€¹„ºŒ¼…»¸ƒ½‹¹‹ƒ½Ž¸¾€¼‚¼Ž„º¸‚¼‚¼½Œƒ»ƒºŠ‚»Ž‚¼Ž‚»Ž¼Œƒ½Ž‚ºŠ‚¾ƒ½Œ¹Œ»Ž‚º‘¼‘¹Œ½Žýå—ÿä•ýä˜ÿã–þä’üã–ÿá“ÿä˜ÿã”ÿä–þä•þà•ÿã—ÿå–ÿå”ÿã”þå–»Ž„¾Ž„·Ž‚º‹„¹º¹Ž‚¹¹‚º‹‚¼Œƒ¾Ž…º»Ž„¼Žƒ½ƒ¹ƒ»ƒ¼Žƒ½»ƒ¹ƒ¼Œ‚ºƒ¹Œ#13#-2#+0%.2%,/".1%..",1$-0#,0#,3#.4 *1%/1#,2",2%// +3$)2./%+2#,2ÁŽ¾€¿½€Á€À¾À‘ÀŒ¾{¾À~¿À¼‘½¾‘~½¿À’¿€ÂŒ|½Á½ƒ¾’ƒ¾½Ž€½¾Ž¿Ž€½~ÿá”ÿâ’ÿå–þæ•þã”ÿäšýã—ûã–þåÿå–ÿä–ýä•þã•þã”ýã•þá—ýâ—½‚¿Ž€¿€¾‚¿½Ž¾€½~¿€ÀŒ€»¿~¾~ÁŽƒ¾‹¾~½‚½Œ~¿~¾€½¾¾‚ÁŽ¿Ž"/3$-.!.0#+2#+3"-3$/1#*3"-0$,0".0,1"-/"-3",1$-/$-0",3$,2"*2.0%-1"-.Â|Â’Â“~Ã‘À‘}ÆÂŒ~ÁÂ‘Á|¼~Á}Æ’}Á’}Á’}¾Œ~ÄŽÂÃŽ|Ä|Ã~Ã’|À}Â‘{Ã|Ã‘}Á~Â’{Á‘|Ä}À’}ýå”ÿå”ÿä”þä•üä”ÿå”ýá–ÿä–ÿá–þã•ÿå–ÿã”ýä•ÿæ”ÿä”ÿè“ÿä˜Á‘}Ä‘ÂÁ’|Ä~À‘Á€ÅÃ’~Â‘Â“~Á|Ä’}Ã‘}À’zÄ“|ÂŽ}¿‘}ÃÀ”|ÂŽÁ‘}À{Á‘}Â{",1!03"-0#-1#,2#,/#+0!+3#,2#,1 ,1#+3!*/%.2"-/".4!,0$-1".3!+2"-2#.1!,2#.2Ç“|Å“zÇ“{ÆÄ’~È‘}Å”|Ç‘{ÃŽ}ÈŽ{Æ’|Å’{Ç}È{Æ“{Æ€Å•zÆzÄ’{Å‘Å“}Å“|Ä}Å‘yÉ’|Æ“~Ç‘|Æ’|Ç•{Å“{ÿä”ÿä”ÿã—þã–ÿã”ÿã—þä•ÿã•þå–ÿâ–ýã•þã•ÿã˜ÿã–ÿä”þà”ÿâ”Ä“zÉ‘{Ä“yÄ“}Ä‘|Å|Æ“yÆ“zÇ’|ÅŽ}Æ‘zÆ‘{ÄzÈ‘{Æ’yÄ‘zÅ”zÆ’|ÇzÄzÈ’{Ç‘{Ç‘zÆ‘yÆ‘~#,1*1"/1#/1#,."+3")2",4"*3!,0!.0$.3"/1"+/$,1!-2%+2$,2!+2"/2"+1-1#-2$01#,3Ê•wË‘vÉ‘xÈ’}Ë’xïëØË”zÊ•{Ê’xÉ{Ê’wÊzÌ’zÉ’zÇ“yË’{É’zÌ–yÉ•yÊ‘yÈ”~Ç•zÆ‘yÊ“yÈ‘yÈ–zÉ•yÈ’xÊ‘zþá—þå—þã“þä–þâ—þä™ÿã“ýä–þã–ýà–ýä•ýä•þã•þâ—þã™üå–üæ“Ì’xÊ’wÇ“yÈ”zÍ“yÈ”yÈ”xÇ”yË•|Ê”yÈ”yÈ‘zÊ—{È’wÊ“xÅ“zÈ”zÉ’yÉ|È’}Ê‘zÉ•{È|Ë“{È‘|!+0#*0!.2"-3$,1$)2$.5"(0"-1$-1$-.#,3#.4#,3",2#.0"-1"/.!-3%-3#-3"-2$-1!-2%,1"-2Ì”uË”xÍ•xÌ—yðèÝÍ•yÎ“yÌ“wÍ”xÍ–vÌ“xÏ”wÏ“vÑ’vÌ“yË•xË’zÊ”xÌ•xÌ“xÍ•wÍ˜vÍ•vÌ“wÏ“wÎ—vÍ”vÎ”uýá–þã–üä–ÿã–þä–ÿã—þä˜þâ—ÿæ—üä—þå“ÿá—ÿâ—ÿè–ÿä•ÿä•ýå”Ñ“xÏ‘xÌ•vÍ•xË”uÊ•xÍ”tË’xÎ•wË‘vÌ”wÎ’yÍ”yÍ”xÌ“xÌ“uË•yÍ“vÍ“yÐ’xÐ”vÌ“yÊ“uÌ“xÎ•y!,1!-1$.3&)5%-4#+/#+0".2#-1#-0!,2"-4!04#--"+0"/1 -4",1!-0%-/"*2#.1/1"-1!-2*1",0Ò•uÏ•rÏ•tîìØòéÞÎ”vÏ–uÏ•wÐ•sÏ”tÐ“tÍ•uÏ•wÒ”vÓ•tÒ–uÍ˜tÒ”wÏ”uÍ–uÎ”rÐ—tÒ—uÒ“sÏ•uÏ—tÑ–tÿà—ÿâ–þâ•ÿâ•þå–üã—ûâ˜þã—ÿä•ýä–ÿå•ýä”ÿä™þã–ýá–ÿä”ÿâ–Ò—vÑ•uÐ–sÓ”wÐ–sÑ–tÏ˜vÎ–vÑ“wÒ˜vÒ•uÐ”xÏ•rÐ•uÑ•xÐ”sÒ“wÐ”uÐ”sÒ–uÎ–vÏ—xÐ—sÑ•rÐ—s!,3$+5#+1!-2$,1!,1"-4!+1$+/'.3!.0",3%+2,/$(1",2 +2"/2#,/-1-0#-0!-2!,1"-0#*1#,1!+1"-0!*2ðçÜðéÝ"*0#)1#,3Ô”tÑ˜sÒ–tÑ•pÖ—uÓ–sÓ˜sÕ•rÕ—qÕ•qÕ–rÓ˜sÑ•tÔ–sÒ–sÕ—rÖ•qÓ”pÔ—qÒ•qÿå–þå–ÿå•þä˜üã–ÿå–ÿã’ÿã—þá–þâ“þâ•ÿâ–ÿå—þã•þä•Ô–qÓ”vÖ—rÑ“sÕ—rÐ˜uÔ–rÓ˜rÓ–sÕ™qÔ•rÒ—pÕ•wÔ–sÖ•vÔ™tÔ˜rÒ—tÖ–sÔ™tÔ—rÒ–sÕ—qÕ—sÓ–sÔ–s"-/ ,2"-1$,1%.2!.2!,2#*2#-4",0"-1",3#./$-2$-1#+3",2 ,3"-1$/3!/4#*1$+1#,/",0$/4"-3'-4 .1&-2ñìÞòìÛíéÜ".0!.1 .5$+2×˜oØ—n×™q×™p×—rÖ–pÙ—rÖ—pÚ—pÔ˜q×—p×˜pØ–oØ™q×–oÖ—pÖ—t×šoÔ–púå’ÿã–ÿä–ÿã—ýã–ÿá•þå–ÿâ•ÿá—ÿã™ÿâ’ÿä–ÿå•Ù•nÙ—rÕ˜p×—sÙ˜qÙ—nØ˜qØ™qØšqØ˜rÙ—pÚ˜qÖšoÙ˜qÖ•mØ–qÙ˜pÕ–nØ—qÛ—o×•nÖ˜p×–sÙšqÚ—r×—p×—o!,-!/2$+2#.2 -3!+3!+3#,1$,0"-0#-0"+//1!*1#+2$+2%*0 ,2",3&-1"-3%0. -3#,0"-0"+1!,0 +2%./#,0ñëßïêÞòéÜ",2!,2%/2"-2#,3ÝœpÙšnÝ™mÛ™nÛ–o×˜pÜ›pÜšnÜšnÝ—mÜ˜lÚ›nÚ˜qÚ—mÚœmÚ—kÜ™qÝ˜oß™lÿå–þå™ÿä”þã“ÿâ•ýæ•ýä”ÿå—ýã”þä–ýâ–Û—nÜ—mÜ–pÙšpÝ™pÜ™oÚ˜oÛšnÛ˜mÚ˜pÙ—nÜ™nÛšnÛ—kÛ˜pÚ—nÝšmÜ–lÛ™lÚ˜mÛ˜lÜ˜nÜ–oÛšnÛ›mÙ–oÜ›nÚ›o",1"-1$,3!,1/4"-1"//!-.%,3$,1$,2$,.!.5",3!/2!*4",2!/1$*2#02#.2")/ ,. 00#,/%.1"-/!-0"-2"-4ðêÝïéÜïíØìîÛ!,4#//",4#-1&,2Û™kàšmß•mßšmÞœmÞœmá—máœmÞ™lÞ›má™jß™mà˜mÝšlßmÝ›lá—nÞškÞ›lÿâ–þæ“ÿà•ÿã–þæ”ÿå•þå—üâ–þä”á›làšmÝšnà™lÜ›nßšmÝ˜jß™mÝœjßœkÝškß—nß™màšlÝ›mà—jÞ™iÞšmß›lã˜lß›mßœjÞšmãšmßšmßšmá›jÝ˜kÞšj")2$,/%.0#-/#-/")4"/2#/1 +1#-1 -3!.0#,3%,1!+2#*3"-2&,2!.1",2$+2#+2%*1"01!,4!-2"+0#+1)/"-1ðêÛñéÛðìÜïêÜ%,0"+/$,/%+2"-3!-/ägájášjâšlâ™iå™jãkä›jâœiášlâgášmážiâšlãœkå›hâšiã˜lâœiãœjã™kß›iã›iá™lâ™iàšgájàiáœlåœlâœjä›jãœkãœjäšlâ™gâiåšnâškálß›kãœkãœhäœjâ›kåœkážiã›jáœkäœlá™jä˜mäjã›jâ˜jä™i"-1$*2!-2$,2$-2$./",3$-1!,3",3#+1".1%-2$./"+3&-0$.1#)1"-2",0#,0#-1%-2#,3"-2!+4"+1"./"./",1ðëÚðìÚïíÚòëÙñëÛ%,4 +2!+0#+4#.19a":^ :a:b#<d$<d)?g'Eg-El+Fn/Gq-Iq0Gq-Fm-Io)Dh%Ag2DeJSiadkzul‡r¬šy’‹x}{tiltO^t9Lr/Cn1Gn/Hq/Ho,Cm*Cm+Ah&@g#=c"9d!9a8_ 9d :b";d$>i'?f*Bm+Fm.Hq.Hs.Jq-Fp*Fn,Cm)Aj'?h$=f";a";b%Ad&>i*Ah-Ej/Fp0Ip0Is0Ip/Gp,Dl+Ck+@g&=d"=d9a!8_8`9b"<e%>e$?g(Cm*Fo/Gn-Jq0Ip1Ip-FmïèÜñéÞîçÞðíÜòìÝ#:a!9`"8_ 9_$<c"@g)=j+Bl/Fn0Go.Fq/Gp-Ir.Go*El'Fl#Ch$<f ;a:c8b7b=Qf]hk~}t¡“}¿ª~ÝÄˆÄ¯ƒ¤žƒŠ…}hoxIXr*Dm)Bj#>e#<d";c9`7`9a":d#:c'>f'@h+Bl.Em/Ho.Ip2Gn-Ho.En)Cl(Cl#?e#:g9c:`9`:`":a,El.Fo0Iq1Jp/Jm/Go+Bn)Aj(Af$>f$;d <b 7b9a":a!:d'=f%Ah+Ai,Ep/Eo0Iq/Ho*Fo-Go,Dj&@h%?h#@d#9bîìÚðêÚïëÜðêÞíéÚñëÛ'Ck*Bk*Em-Fo/Ko2Io-Hq/Em+Ck'@f%@i$>e;a 9_ 9`#:`;d$=c&@f*Ai.Il6Nr>SsIZsM]vR`uZbuP[qDUm>Oi5Gg(Cc#9a 9a!8`";b!;f&Ah)Ai+Ck+Fm-Gp,Fq.Hp/Ip,Dp*Cn&@i&?f#;e8b :b8a"8c#:a&>e(Cg)@h+Cn/Io-Dp+Dk(@k'=h&<f!<b9a7`8b :a#:c(>f(@g+@j*Eo,Jp/Io2Gn0Jo,Hk+Bl&Ak'@i"?f!<c":_9a7b":b"9cðêÙòìÚðìÚðêÜòèÝðìÝïéÝ/Gp,Gk*Dm%?h&?g";e :c6b!5a ;b":b =d%>h(Al'En+Cp/Ip/Fm0JsCTuUaucpwwww‰r˜Žwªw˜Œv€}pnqp[emHZj;Lh'Ag*El.Dn/Em/Ho-Ir0Im-Dj,Cj(@g$=h#<`9b!7_6a!7b">b"<d'@i(@h.Dk,Hp1Gn/Gp.Gr-Hn+Fk ;e";^!9a9_";a#>d%>g&Ci)Cl-Go-Hq1Jn-Ir.Fm/Gm*Bm*@i'?h#>b9d!7b8_ 9a$;`':e$Ae'Dl,Dk+El.HoíèÝîèÝñéÚîëÜñéÚñëÛðëÝ";c!9a!9` 9`#;a ;a$=g&?j)Cl-Dm/Do/Ek1Gr/Jq-Ho-Dn)Cl)Ah1FgEVkYblqrmˆ„p¤’tº§yÕ¹~¿«€¬œ~—{ƒ}iqyRct;Ur,Fn,El(Dk&>l%?d":c#8a":a;a:a":a$=e&@g)Bk*Fn.Gn.Dp/Hp0Jn/Gm+Em+Cj%@f%=d#9d ;c$=b$@i&Ch*Cm,Eo/Hp0Jp/Jr0Gs,Ho*Ak(Ei#=e!:c#7c ;_"9^&8d>b"?f'=e*@j,Di.Ho.Gp2Eq0Iq/Iq,Dl*BjñêÜðìÝñêÜðëÝíêÝñéÜìèÚïçÞ";g)?f'Bk+El+Gn.Hr/Gq0Ip.Im-Em+Dl'?h%=f#9e<_8_9`$;b.Be4Fi?NkFVmI]qTau\gxTawN_xHYrESp:Ol0Fg,?f$;c!;a 8a7_ :b":c%=e&Ag(Bk-Em-Cm,Jq.Iq/Io1Go*El'@k'?g"=e"9c8`"9_7`!:c$=e'<h.Jn.Fp/Ho/Fq-Gm-Dm*=i$>e#=d!8b 9_9`#9_";a#<e(>f+Bk,Em+En-Gn0Iq-Hp.Gm+Fm*Bn+Ae#=j";e6b9aíëÙðçÛíèÜïìØïíÜïêÛðëÛíèÝ/Ip,Is/Gp,Io-Hl(Ah&>g&>e#:b :b :c8b :c#=d"=f*>c2JlDVqW`vhpxw|}‹ˆ|›‘¨Ÿ‚µ¥¢—y‡vzxslokY^hKVf9Kd,Ag$<h'@g+Dk-Co+Ho1Gs1Gp0Go-Go,En(>i)<i";f#;b8b!:_ 9a8_#<c$=i%Ag,Di,Fn,Fn.Jq,Bk(Bf$@f <e#8b"7_ 5a 8d;c$>e(Bg(Bk,Do.Io.Ho0Jr3Jo0Gl-Dl*Dk&?f%=e"=d!:b!:a 7_9b$8c#=e'AkîìÙíëÜñêÚòíÚíìÛòéÜîíÙóêÞìêà&@f%<g<c 8c8c 9a!9]";e#<e'?i*Dj,Dm.Hn1Ip0KrCUqZdtgpwzyt‹€u™Žv­›x¿§xÐ¶z»¤v¬›w™v†ƒvswveirRbtBTt,Gp0Gq/Ho-Fm+Fn*@h%?f$=a"<c9a9_ 9a!:_!>b'Ah'Dj,Ci)Fo/Fq/Hr2Gq0Ho-Do-Ck)Bk9`6a:b$;`!;d%@f*An+Fm-Fo.Ho.Ir-Ko.Fm*El)Dm%=e%=h">c":b 8`9a 9c":c$?e(Ah*Dj*Dn0Gq,Iq1Gs.Hr/Gm)Dl(Ej'@h$<e!8c 9e ;b :` ;d$;c$:b%Bg(Cn.Hn-Ep0Fr/Ho/Ip.El'Ci(Ak)@i-Ae-De2Fc3De8Hd>NfCShM[lS\oM^pO_sM^sIXtAWr=Rn9Nq3Fl+Ak'?h#9d"<c"9a 7a!8b#:d#9e%>g(@l+Ek+Gm/Em,Jq,Gp-Go+Dp)Fm%Ck">d#<e :c 9c!:`&Ah+@k,Dm.Gn/Hp.Gn/Ho-Gm.Eo%Ch'@f%<f!8e":c7`7b9c"=`(>f&?j+Cl*Io,Io.Gr1Hp0Jq+Ip,Bp)?i&?i#>d!9c8_8\/Cc>LfOZl_cnorr~yŽˆ •­¡„¿¬ƒ®žž”ˆ}~~wjpoZdmLXi>Mg,Dc9b!9a!<d(@f'Ak,Eo.En1Ko1Ip1Fo.Hp+Dm)Ak'Aj&>e"@b!=b7_8c 7a%<b%?h)@h'Ak-Ir-Hp,Ho+Bm)Ci'?h%=f ;d=a:b7c#<^$:c%?d(?f.Fm.En*Hm-Fp.Hs0Hr.Er-Ak" /Hn+Cn*?j&?j%>e!:a!7c8` 7a 9a#<d&@g1HiCTrVcuipx|~}‹‰|›”«¹¤€É³Ó¹€Âªz°wœqŽ„o||norm^gpP]mBRo8Io.Gn-Gs.Hs/Gp.Ho*Ep)Aj)@h#=f#:e#9d;b!:b;a!>d$?f&@f*Ah+Cl.Dn-Hk1Ip0Ho%?h%<e!9` :`:_!9c ;c"<c%>f(Ak)Cj.Hn/Fm1Lq/Jr-Fn/Fm)Bl(@h$?g!;_"9a 7b 8_! "<c$:b8b6b :`!:b%<f'>f,@j)Eh-Fn.Hq0Hp1Ks9Lr;Lq8Pn;Ml?Nh;Pi=OcDOdIWgJVgIUiFUjBSkDSnBVnAQo?Pr9Os7Or4Jo*Gm*Ai&=e%<h%;d";a8`!6a 8c">b#>b%Bf)Bj,Dn-Ho.Gq1Gs.Fo,Fn,Fk(Bl)Ce%>f8c#9a$<d)>g(Di)Di.Gr.Ip0Gr-Jr/Hq,Hn+Dl(Bh%>f#>d;c:^ :^:`!:_"?c$?h(Bk+Cm  !:a!:a%=d'>f(Ak)Eo.Gn/Gp.Hr.Hq/Ip,Cl(Cj.Bj8KhCSeJYhW_kbenspn{qˆt›y­Ÿ}º©ƒ°¥ƒ¤™ƒ™‘€‡~{nvycisS^pEQi6Jg&@b 8_7_$9a#;d$=e$@i*Ci-Gm/Fo2Gp/Ip2Ir,Fn+Fm)Dj%@g"<f"9c!:d!7]!:d 8b(Cl.Eo-Hr0Go.Hp0Ip.Co*Ck&Bi$<d!;e!;d!9a;`!:` <b":f$Af)@i*Cm.Il/Ip2Ip0Gr/Fm)Cm,Dk*Dh#=g"<c!;a!8a7_9c#<c;f'@g+Bk,Em/Gl/Hp1Io,Ip.Gp/En,Al(Ae#>e#8b ;a :`-B`=NhMZl]clltr€v“‹z¢–ƒ±¡‚À®‰Ð¸‰ß¿‡É¶‚»«‚¬œ{˜‘w†tywmhijWajJZh>Lg5Gi'Bl*Eh-Ek.Fq1Hp/Hr+Gq.Ep-Cj(Cj&@e&;d!:a"7b"5`!;d!;a&=d'Bc(Ah+El.En0Go,Cl*Bl*@h'<f#<b 6a6b:a$9a ;d$>d(@i)Dl*Do-In/Hp2Ho2Eq-Im,Cm-Ai)?h$<e":c!9a!6b 7b!8` <c"?d(<h*Di.Do.Gn.Kp0Ip0Hq.Gp-Ep'Bl'>i%<f#9d!:a!:b!:a 9`#>e'<e(?f.Gm5Mo6Pp?Tu@VrEXsFXrHXoGXnJXkKYlMWhHUgDPe@Qd>Me=Kh<Mj;Mj7Mn8Nm5Jq2On4Gr2Hq.Fn,Em+Ch$>j"=g;a9_9` 8a#8a%9e)@d'?g+Di*En-Ko/Fo-Hq0Ho.Fo%<f!8c!6a8`!:a#;b$>e'?i+Bk-Fk,Hp/Gp/Gp1Fq.Go,El+@i%@f#>e";c!9` 8a9c!9c!8a"=g(@h,Ck/El-In/Gp.Ip/Io,Hm+Gj'Di%@e$<e9e 8`:`!8_ <_;e#?h'Bh,Al*En+Ho1Hr9TrFUtP]uXct`hofkrrtpzzq‡€oŒ†q˜s¦˜w²Ÿz©™y¡–|š|~‡‡{}}tx{gpxWfwMZr=Po0Gh$=e$:a:`!9`!9a#8f$;d$=c&Ai+Ck,Gq.Hn.Ho,Hq/Go/En,Bn*Ag%?h!>_":b :c&?f'>f*Ej,Dl.Go1Hr2Jr/In.El,Dl+Bk%?g#>d":a!8^:b:b!:`!;d$=b'@g.Cj*Em/Gn0Go/Hp/Hr0Fq*Dn&An&@i"?f <b 9a 9` :b":c#=d%<g'Aj,Cm*Em.Gp2Hn.Ip2Gp-Gp*Cm-Fj8KiETiMZj[`ihllsuo€q‘ˆvž”y® {¿ª‚Ìµ„ßÁŠÐ¹‹Å¯ˆ·¤ƒ¨ž˜’|ˆ„y|vpklqZajPYf?Tf5Gb)?a%=e&>f)@i+Fl+Fl,Gq0Gp1Gp/Ip.Hl.Fn&?f%?g!;b :c ;a:^ ;`!=b$=e.Hq-Fp0Fr1Ho.Il-El)Ei%?i$<e"<b!9a 8`9b 9`!;d$?f'Ai+Ck,Fm0Fo.Kq1Fr1Iq-Fo,El&Bl#?f#>d#8d#6`!8b 6d:`#>f(>i*Aj,Dh+Fk.En.Kp/Hp0Io+Dm)Fk(?j'?g!<c";d =`%9`&<d*?d.Dh5Ij:OkASnHVpNZsLZuN^uTavVatS^rPZqGZnCRhANg9Lf7Jf6Hd4Gd1Hh2Hh1Gl0Gl4Dp/Fp2Jo-Hr/Ip-Fj,Cj)@g%>g%=d!9c;a:_ 9` =b#>d'@g(Bk-Gn.Ho/Fn)Dl,@j%?g#=e <d5`8a 8c :a#:e&@g'Ai+Co-El.Fo,Jq-Fq-Jq-Fl+Dk'Aj%?e"=g :d9a 8`7` :c%=b$=d'?j*Am,Gp/In1Io0Iq.Hn.En-Dm)@h'<g!:e!:`;b 9_ 8c:c&=e,Ci8MkCVpP]s\ivdpwqw|xz‚z‰…z‹x˜x ”x§™u¯w©–vr–Œs„v„ƒw€}uvx{nsyflv^gxO_vGWr9No/En%?f$>d#>c"9a6b8_!;a$=c$<e'@g)Dm-Fj.Ep/Jq0Go.Hn,Gn,Em'Fi 8b 9a9_$9b%=d'@g(Ah-Dh.Ek.Fo0Ir1Jm,Go-Fp-Ek)@j%<d!<e 8` =` 7a!8c :c#:g$?g)?g,El-Fm/Ip1Fo/Jq1Go/Fq)Cl'Cl$;d!<d!:_":a 9_:_!=`#;g&=h)>k-Eo-Gn-Fo;PsEZsO_t\fudjsoprxxq~|s‰ƒq’‡qŸr§šu¸¤xÄ®Õ¹É´ƒÂ°„¶©ƒ­¡€¢œ„˜‘‚‰Š|{{zmotaioQ^mGTg;Gd+Bd =`!:c#<e%=d'Ai)Ah+Eo0Gp2Gp5Ir.Iq.Io+Bk)Dk%>g"=c"9b:b:a$@f)Bm+Em-Fp.Ep.Ip/Hp-Hr-El+Fk%Bi%>h#=e"<b":c;c!:_ <`$:c$@i'@k(Dl-Eo-Jn0Kr1Ip/Fo/Ej'Aj(Ai%@h$:d9c8d ;^!9b#<e&>e&?g'Ek,Dj0Fo.Hp/Ir.Jm-Ho-Cn*Dm*Fj(Ag,?d-Cc/Ad1Cc4Gc8Lb>NiCRgHYmM\qQbvVcvZcvXdsUasM\tIXpDXl=Ol8Le5Ic4Db/Cc-@e+Ag,Ae.Ci*Bm,Dm,Gq0Er0Hq0Go-En/Bl,Ei&Bf$<e!<c8a!;b:c":b"<d%>e&Ck/In0Dp-Fo,Gm*Bj)>j&?f%>d!6c9] 8`"9`;d%:c'>e)?j+Fo.Fp/Hm0Gr0Io0Dr,Gm(Dl'Bf%=e#9d!;a"9a9a!9a"<c";f*@i*Ck*El-Gn/Jp-Lq0Hq+Ep,Fn(Ch&Ag'<c!;a"<a*?d2Cc>LdIUjR_o]jphqvtxx€{Œ†‘~œ“¥˜~­ ~²¢~¹§~±ŸwŸ“u™s…r„q|znuuomsrjppajx\fqTauL^xASq9Pn,Gn+Bm(?i$=h%=b#9b :a7`"8a$:a"<d(@f*Ah-Dk.Gk-Fq/Hp2Jt)Ah'=g!>e9b7a6` ;`!<e#<d'?e-@i+Ep,En.Ho.Io/Ip,Io*Fl*Dk)?g";e#;c"9c <`;`$;b!=c#?e'@j*Bi,Go.Fn/Hq1Io0Ep-Bn+Cj(Ai&@e(<c$=b"8a9a9^!;c ;a*Dh8LiDVoM^q^gygrwuyz~~}ˆ„{Œˆ|—Žz “y¦™w±›w¸£wÃªzÍ°xÁ«|¸¥{²¢|¨}¦—™“~‘}‡„}€{qu{iq{[epN\k>Ri2Ge&>d!:b7b!;a!:c%<e%Ah'Bg,Ck,Gm0Fo-Iq2Hq.Fo1Fn-Bl(Bh'=f:`!<b :d$>d'@i,Cl+Dm,Ho/Ho1Hq.Iq,Fp+Cn)Ch'?i!>e;b!8_!:a8a":b"<d&=e(=i(Dj,Dn/Eo0Ho/Ip/Fn,Gp-Fl*Bk&?e%=c#<d"4a 6a8`#:d#?b$@f(Cg+Dk+Fn-Io2Ip3Lp6Np6Nq8Mm8Mk4Kh6Lg4Jd9Ge<Kc<Of@PhCViLXlM\nVbrRcsS`uQ_sN^uM[uIZqCUo=Qm<Mk5Gh/Fe-Bb(@d)=c(>e%>i%=h'@j,Em,Fm.Jq3Fq.Hr-Fo-Gl'Hn'Bj&Af :e#<a7d 7b!9b+Bl)Ei0Ip/Io/Fn,Iq.El+Em)@k&Ag#<g#;b 9`8_ :a :b!;f#?e(@g-Em/Gj.Hr0Hq-It.Es,Hm+Fn)Cg%?g#<`$:b!9c!9` 8`!9_"=a&@d&@g,Ej+Eo-Ip/Hm0Iq,Hp/Fl1Hj7Kk=Nh?OiGUhQXfUah_eiimmtsp|}s‡‚v˜‹}Ÿ“§›°£…»©ƒÀ¯ˆ·§„«ž}£–{–ŽwŠƒv|qywporlikkafl]dkTbnP[pHYm@Tr9Ot6Np/Kq.Go-Dm)Ck%@f%@f%<b"8` 9a6c 7c#9b$<c$?h)Di(Ek