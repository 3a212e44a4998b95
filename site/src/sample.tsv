Scan	Side	Opening words	Catchword	Sheets
001	a	بسم الله الرحمن الرحيم	قَالَ	4
002	b	قال دبشليم الملك	اضرب
003	a	اضرب لي مثلا	كان
004	b	كان بأرض دستاوند	فَلَمَّا
005	a	ثُمَّ إنّ بني الشيخ	ومعه
006	b	ومعه عجلة يجرّها	فوحل
007	a	فوحل شتربة في	وخلف
008	b	وخلّف عنده رجلا	مرج
009	a	مرج مخصب كثير	وكان
010	b	وكان قريبا منه	الأسد
011	a	مرج مخصب كثير	وكان
012	b	وكان قريبا منه	الأسد
013	a	الأسد منفردا برأيه	يقال
014	b	يقال لأحدهما كليلة	زَعَمُوا
015	a	زعموا أنّ قردا	نجارا
016	b	نجّارا يشقّ خشبة	قال
017	a	قَالَ دِمْنَةُ قد سمعت	الناس	4
018	b	الناس من لا مروءة	لكل
019	a	أريد أن أتعرّض	السلطان
020	b	السلطان لا يتوخّى	ثلاثة
021	a	فانطلق حتّى دخل	أين
022	b	ثلاثة لا يجترئ عليهنّ	فانطلق
023	a	أين تكون قال	العود
024	b	العود الملقى على	فأعجبه
025	a	فأعجبه قوله وردّ	خار
026	b	خار الثور خوارا	ثعلبا
027	a	فأذن له بالذهاب	رأيت
028	b	رأيت ثورا هو	الريح
029	a	الريح الشديدة لا	أقبل	4
030	b	أقبل والثور معه	فقربه
031	a	فقرّبه وأكرمه وأنس	حسده
032	b	حسده حسدا عظيما	ناسكا
033	a	علجوما عشّش في	السرطان
034	b	السرطان فرأى حالته	أرنبا
035	a	ناسكا أصاب من	وعلين
036	b	وعلين يتناطحان حتّى	غرابا
037	a	غرابا كان له وكر	حية
038	b	حيّة أسود فكان	علجوما
039	a	أرنبا قالت للوحوش	جب
040	b	جُبٍّ فيه ماء صاف	فاطلع
041	a	فاطّلع فرأى ظلّه	ترك
042	b	ترك الدخول أيّاما	الى
043	a	إلى الملك كئيبا	حدثني
044	b	حدّثني الأمين الصدوق	غديرا
045	a	غديرا فيه ثلاث	سمكات	4
046	b	سمكات كيّسة وأكيس	قملة
047	a	قملة لزمت فراش	برغوث
048	b	برغوث ذات ليلة	بطة
049	a	بطّة رأت في الماء	ذئب
050	b	طائرا من طيور البحر	السلحفاة
051	a	السلحفاة والبطّتان في	فواثبه
052	b	فواثبه ونشبت بينهما	جماعة
053	a	جماعة من القردة	خبا
054	b	خبّا ومغفّلا اشتركا	تاجر
055	a	تاجر أودع حديدا	الجرذان
056	b	الجرذان قد أكلته	ندم
057	a	ندم على قتله	تم
058	b	تمّ الباب بحمد الله
