{
  "deps/extra/data_table/data_table.Say.table_ascending: {column}, ascending": "{column}، تصاعدياً",
  "deps/extra/data_table/data_table.Say.table_blank: (blank)": "(فارغ)",
  "deps/extra/data_table/data_table.Say.table_clear_filters: Clear filters": "مسح التصفية",
  "deps/extra/data_table/data_table.Say.table_clear_selection: Clear selection": "إلغاء التحديد",
  "deps/extra/data_table/data_table.Say.table_columns: Columns": "الأعمدة",
  "deps/extra/data_table/data_table.Say.table_descending: {column}, descending": "{column}، تنازلياً",
  "deps/extra/data_table/data_table.Say.table_filter: Filter by {column}": "تصفية حسب {column}",
  "deps/extra/data_table/data_table.Say.table_filter_in_use: Filter by {column} ({count, number})": "تصفية حسب {column} ({count, number})",
  "deps/extra/data_table/data_table.Say.table_loading: Loading…": "جارٍ التحميل…",
  "deps/extra/data_table/data_table.Say.table_no: No": "لا",
  "deps/extra/data_table/data_table.Say.table_no_matches: No results": "لا نتائج",
  "deps/extra/data_table/data_table.Say.table_no_matches_hint: Try other words, or fewer filters.": "جرّب كلمات أخرى أو قلّل التصفية.",
  "deps/extra/data_table/data_table.Say.table_no_rows: Nothing here yet": "لا شيء هنا بعد",
  "deps/extra/data_table/data_table.Say.table_number: {n, number}": "{n, number}",
  "deps/extra/data_table/data_table.Say.table_page_size: Rows per page": "عدد الصفوف في الصفحة",
  "deps/extra/data_table/data_table.Say.table_reset: Reset": "إعادة الضبط",
  "deps/extra/data_table/data_table.Say.table_resize: Resize {column}": "تغيير عرض {column}",
  "deps/extra/data_table/data_table.Say.table_search: Search": "بحث",
  "deps/extra/data_table/data_table.Say.table_select_all: Select all {total, number}": "تحديد الكل ({total, number})",
  "deps/extra/data_table/data_table.Say.table_select_page: Select all rows shown": "تحديد كل الصفوف الظاهرة",
  "deps/extra/data_table/data_table.Say.table_select_row: Select {row}": "تحديد {row}",
  "deps/extra/data_table/data_table.Say.table_selected: {count, number} of {total, number} selected": "تم تحديد {count, number} من {total, number}",
  "deps/extra/data_table/data_table.Say.table_showing: {first, number}–{last, number} of {total, number}": "من {first, number} إلى {last, number} من أصل {total, number}",
  "deps/extra/data_table/data_table.Say.table_sort: Sort by": "ترتيب حسب",
  "deps/extra/data_table/data_table.Say.table_sort_rank: {column}, sort {rank, number}": "{column}، الترتيب {rank, number}",
  "deps/extra/data_table/data_table.Say.table_unsorted: Default order": "الترتيب الافتراضي",
  "deps/extra/data_table/data_table.Say.table_yes: Yes": "نعم",
  "deps/extra/data_table/pagination.Say.pagination_next: Next page": "الصفحة التالية",
  "deps/extra/data_table/pagination.Say.pagination_number: {page, number}": "{page, number}",
  "deps/extra/data_table/pagination.Say.pagination_page: Page {page, number}": "الصفحة {page, number}",
  "deps/extra/data_table/pagination.Say.pagination_pages: Pages": "الصفحات",
  "deps/extra/data_table/pagination.Say.pagination_previous: Previous page": "الصفحة السابقة",
  "document: Riders Say When It's Fixed": "أنتم من يقول: تمّ الإصلاح",
  "site/src/account_screen.Say.about_you: About you": "بياناتك",
  "site/src/account_screen.Say.change_password: Change password": "تغيير كلمة المرور",
  "site/src/account_screen.Say.heading: Your account": "حسابك",
  "site/src/account_screen.Say.name: Name": "الاسم",
  "site/src/account_screen.Say.new_password: New password": "كلمة المرور الجديدة",
  "site/src/account_screen.Say.old_password: Current password": "كلمة المرور الحالية",
  "site/src/account_screen.Say.password: Password": "كلمة المرور",
  "site/src/account_screen.Say.password_changed: Your password has been changed.": "تم تغيير كلمة المرور.",
  "site/src/account_screen.Say.phone: Phone (optional)": "الهاتف (اختياري)",
  "site/src/account_screen.Say.save: Save": "حفظ",
  "site/src/account_screen.Say.saved: Your details have been saved.": "تم حفظ بياناتك.",
  "site/src/account_screen.Say.sign_out: Sign out": "تسجيل الخروج",
  "site/src/account_screen.Say.town: Town or neighborhood (optional)": "البلدة أو الحي (اختياري)",
  "site/src/account_screen.Say.who_sees: Only the workshop sees your phone and your town. It uses them to bring you a remedy, or to ask how one went.": "لا يرى هاتفك وبلدتك إلا الورشة، لتوصل إليك الحل أو تسألك عن نتيجته.",
  "site/src/app.Say.go_home: Go to the problems": "الذهاب إلى المشكلات",
  "site/src/author_controls.Say.accept_delete: Delete it": "احذفها",
  "site/src/author_controls.Say.cancel: Cancel": "إلغاء",
  "site/src/author_controls.Say.confirm_delete: Delete this problem?": "هل تريد حذف هذه المشكلة؟",
  "site/src/author_controls.Say.delete: Delete": "حذف",
  "site/src/author_controls.Say.edit_problem: Edit": "تعديل",
  "site/src/author_controls.Say.editor: Edit your problem": "تعديل مشكلتك",
  "site/src/author_controls.Say.until_backed: You can change it until someone else backs it.": "يمكنك تعديلها إلى أن يدعمها شخص آخر.",
  "site/src/backing_button.Say.back: I have this too": "عندي المشكلة نفسها",
  "site/src/backing_button.Say.back_named: I have this too: {title}": "عندي المشكلة نفسها: {title}",
  "site/src/backing_button.Say.backed: You back this": "أنت تدعمها",
  "site/src/backing_button.Say.stop: Undo": "تراجع",
  "site/src/backing_button.Say.stop_named: Undo your backing: {title}": "تراجع عن دعمك: {title}",
  "site/src/board_screen.Say.empty_queue: No problems are waiting.": "لا مشكلات في الانتظار.",
  "site/src/board_screen.Say.heading: What should we fix next?": "ماذا نصلح أولاً؟",
  "site/src/board_screen.Say.lead: Back the problems that you have too. The workshop takes the most backed first.": "ادعم المشكلات التي تواجهك أنت أيضاً. تبدأ الورشة بالأكثر دعماً.",
  "site/src/board_screen.Say.post: Post a problem": "انشر مشكلة",
  "site/src/board_screen.Say.queue: The queue": "قائمة الانتظار",
  "site/src/board_screen.Say.workshop_lead: The most backed problem goes first, and only its backers can say that it's solved.": "المشكلة الأكثر دعماً تأتي أولاً، وداعموها وحدهم يقررون أنها حُلّت.",
  "site/src/fitted.Say.earlier: Fitted by {name} on {day}": "تم التركيب في {day} على يد {name}",
  "site/src/fitted.Say.today: Fitted by {name} today": "تم التركيب اليوم على يد {name}",
  "site/src/follow_up_screen.Say.fitted: Fitted": "تم التركيب",
  "site/src/follow_up_screen.Say.fitting: Fitting": "التركيب",
  "site/src/follow_up_screen.Say.heading: Who are we waiting for?": "من ننتظر؟",
  "site/src/follow_up_screen.Say.holdup: Status": "الحالة",
  "site/src/follow_up_screen.Say.kind: Kind": "النوع",
  "site/src/follow_up_screen.Say.lead: These riders still need a remedy, or haven't said whether it worked. You can call them or bring it to them, but the verdict or the answer has to be their own.": "ما زال هؤلاء يحتاجون إلى حل، أو لم يقولوا بعد إن كان قد نجح. يمكنك الاتصال بهم أو إيصال الحل إليهم، لكن الرأي والجواب لهم وحدهم.",
  "site/src/follow_up_screen.Say.mark_named: Fitted: {rider}, {problem}": "تم التركيب: {rider}، {problem}",
  "site/src/follow_up_screen.Say.nobody: No remedy is waiting for anyone.": "لا يوجد حل ينتظر أحداً.",
  "site/src/follow_up_screen.Say.not_fitted: Not yet fitted": "لم يُركَّب بعد",
  "site/src/follow_up_screen.Say.offered: Offered": "قُدّم الحل",
  "site/src/follow_up_screen.Say.phone: Phone": "الهاتف",
  "site/src/follow_up_screen.Say.problem: Problem": "المشكلة",
  "site/src/follow_up_screen.Say.request: Request": "طلب",
  "site/src/follow_up_screen.Say.rider: Rider": "مستخدم كرسي",
  "site/src/follow_up_screen.Say.town: Town": "البلدة",
  "site/src/follow_up_screen.Say.undo: Undo": "تراجع",
  "site/src/follow_up_screen.Say.undo_named: Undo the mark: {rider}, {problem}": "تراجع عن تسجيل التركيب: {rider}، {problem}",
  "site/src/follow_up_screen.Say.verdict: Verdict": "رأي",
  "site/src/layout.Say.app_name: Riders Say When It's Fixed": "أنتم من يقول: تمّ الإصلاح",
  "site/src/layout.Say.brand: Riders Say": "الكلمة لكم",
  "site/src/layout.Say.follow_up: Follow up": "المتابعة",
  "site/src/layout.Say.people: {waiting, plural, =0 {People} other {People (#)}}": "{waiting, plural, =0 {الأشخاص} other {الأشخاص (#)}}",
  "site/src/layout.Say.problems: Problems": "المشكلات",
  "site/src/layout.Say.sign_in_again: Sign in again": "سجّل الدخول من جديد",
  "site/src/layout.Say.solved: Solved": "تم حلّها",
  "site/src/layout.Say.your_account: Your account": "حسابك",
  "site/src/new_chair.Say.accept: Yes, do all of this": "نعم، نفّذ هذا كله",
  "site/src/new_chair.Say.backing: You'll stop backing:": "ستتوقف عن دعم:",
  "site/src/new_chair.Say.button: I have a different chair now": "عندي كرسي آخر الآن",
  "site/src/new_chair.Say.cancel: Cancel": "إلغاء",
  "site/src/new_chair.Say.done: That's all done. You can still post, back and ask as before.": "تمّ ذلك كله. ما زال بإمكانك النشر والدعم والطلب كما في السابق.",
  "site/src/new_chair.Say.heading: Your chair": "كرسيّك",
  "site/src/new_chair.Say.lead: If your old chair's faults have gone with it, you can undo your backing and close your requests in one go.": "إن ذهبت أعطال كرسيّك القديم معه، فيمكنك التراجع عن دعمك وإغلاق طلباتك دفعة واحدة.",
  "site/src/new_chair.Say.question: Do you have a different chair?": "هل صار عندك كرسي آخر؟",
  "site/src/new_chair.Say.requests: These requests will be closed as “I no longer need it”:": "ستُغلق هذه الطلبات بجواب «لم أعد أحتاج إليه»:",
  "site/src/new_chair.Say.what_stays: Your posts stay. So does your backing of any problem whose remedy is being tried, since its list of backers is fixed.": "تبقى المشكلات التي نشرتها. ويبقى دعمك لأي مشكلة حلّها قيد التجربة، لأن قائمة داعميها مثبّتة.",
  "site/src/newcomers.Say.confirm: Confirm as a rider": "اعتماد كمستخدم كرسي",
  "site/src/newcomers.Say.equals: A coordinator can demote or disable any other coordinator, including you.": "يستطيع أي منسّق تغيير دور منسّق آخر أو تعطيل حسابه، بما في ذلك حسابك.",
  "site/src/newcomers.Say.invite: Invite": "أرسل الدعوة",
  "site/src/newcomers.Say.invite_someone: Invite someone": "دعوة شخص",
  "site/src/newcomers.Say.sent: The invitation is on its way.": "الدعوة في طريقها.",
  "site/src/newcomers.Say.their_email: Their email": "البريد الإلكتروني",
  "site/src/newcomers.Say.their_name: Their name": "الاسم",
  "site/src/newcomers.Say.their_role: Their role": "الدور",
  "site/src/newcomers.Say.turn_away: Turn away": "رفض",
  "site/src/newcomers.Say.waiting: Waiting to be confirmed": "بانتظار الاعتماد",
  "site/src/people_screen.Say.change: Change": "تغيير",
  "site/src/people_screen.Say.change_named: Change {email}": "تغيير {email}",
  "site/src/people_screen.Say.disable: Disable this account": "تعطيل هذا الحساب",
  "site/src/people_screen.Say.disabled: Disabled": "معطّل",
  "site/src/people_screen.Say.email: Email": "البريد الإلكتروني",
  "site/src/people_screen.Say.enable: Enable this account": "تفعيل هذا الحساب",
  "site/src/people_screen.Say.heading: People": "الأشخاص",
  "site/src/people_screen.Say.invited: Invited": "مدعو",
  "site/src/people_screen.Say.lead: Every rider's account is a vote, so confirm only riders whom the workshop knows, and each of them once.": "كل حساب مستخدم صوت، فلا تعتمد إلا من تعرفهم الورشة، وبحساب واحد لكل منهم.",
  "site/src/people_screen.Say.role: Role": "الدور",
  "site/src/people_screen.Say.withdraw: Withdraw the invitation": "سحب الدعوة",
  "site/src/people_screen.Say.withdrawn: These invitations were withdrawn, since their sender is no longer a coordinator:": "سُحبت هذه الدعوات لأن مرسلها لم يعد منسّقاً:",
  "site/src/post_screen.Say.heading: Post a problem": "انشر مشكلة",
  "site/src/post_screen.Say.lead: Tell us about a fault that keeps coming back. If it's been posted already, back that instead, so that your votes add up.": "أخبرنا عن عطل يتكرر. وإن كان منشوراً من قبل فادعمه بدلاً من نشره، كي تجتمع أصواتكم.",
  "site/src/post_screen.Say.part: Which part of the chair?": "في أي جزء من الكرسي؟",
  "site/src/post_screen.Say.post: Post it": "انشرها",
  "site/src/post_screen.Say.related: Is it one of these?": "هل هي إحدى هذه؟",
  "site/src/post_screen.Say.story: When does it happen, and what does it stop you doing? (optional)": "متى يحدث، وممَّ يمنعك؟ (اختياري)",
  "site/src/post_screen.Say.title: What keeps going wrong?": "ما العطل الذي يتكرر؟",
  "site/src/post_screen.Say.title_example: Front wheels jam with sand": "العجلات الأمامية تعلق بسبب الرمل",
  "site/src/post_screen.Say.who_sees: Other riders will see it, with your name.": "سيراها المستخدمون الآخرون مع اسمك.",
  "site/src/problem_row.Say.setbacks: {count, plural, one {# earlier remedy} other {# earlier remedies}}": "{count, plural, one {حل سابق واحد} two {حلّان سابقان} few {# حلول سابقة} many {# حلاً سابقاً} other {# حل سابق}}",
  "site/src/problem_screen.Say.on_bench: On the bench": "قيد العمل",
  "site/src/problem_screen.Say.on_trial: Riders try it": "قيد التجربة",
  "site/src/problem_screen.Say.posted: Posted by {name} on {day}": "نشرها {name} في {day}",
  "site/src/problem_screen.Say.progress: Progress": "المراحل",
  "site/src/problem_screen.Say.queued: In the queue": "في الانتظار",
  "site/src/repair_controls.Say.accept_withdraw: Withdraw it": "اسحبه",
  "site/src/repair_controls.Say.confirm_withdraw: Withdraw this remedy?": "هل تريد سحب هذا الحل؟",
  "site/src/repair_controls.Say.describe: Describe your remedy": "اشرح حلّك",
  "site/src/repair_controls.Say.fixes_list: {backers, plural, =0 {Nobody backs this now, so there's nobody to judge a remedy.} one {Offering it fixes the list at # backer, who decides whether it worked. You can't reword it afterward.} other {Offering it fixes the list at # backers, who decide whether it worked. You can't reword it afterward.}}": "{backers, plural, =0 {لا أحد يدعمها الآن، فلا يوجد من يحكم على الحل.} other {بتقديم الحل تُثبَّت قائمة الداعمين (وعددهم #)، وهم من يقرر إن كان قد نجح. لا يمكنك تعديل نصّه بعد ذلك.}}",
  "site/src/repair_controls.Say.instructions: What is it, and how do riders get it?": "ما هو الحل، وكيف يحصل عليه المستخدمون؟",
  "site/src/repair_controls.Say.offer: Offer this remedy": "قدّم هذا الحل",
  "site/src/repair_controls.Say.put_back: Put it back in the queue": "أعدها إلى قائمة الانتظار",
  "site/src/repair_controls.Say.take_up: Take it up": "ابدأ العمل عليها",
  "site/src/repair_controls.Say.withdraw: Withdraw this remedy": "سحب هذا الحل",
  "site/src/repair_controls.Say.withdraw_detail: The problem goes back to the queue with all its backers. The verdicts so far won't count for the next remedy.": "تعود المشكلة إلى قائمة الانتظار بكل داعميها، ولا تُحتسب الآراء الحالية للحل التالي.",
  "site/src/request_controls.Say.ask: I need this too": "أحتاج إلى هذا أيضاً",
  "site/src/request_controls.Say.ask_named: I need this too: {title}": "أحتاج إلى هذا أيضاً: {title}",
  "site/src/request_controls.Say.asked: Your request is open": "طلبك مفتوح",
  "site/src/request_controls.Say.closed: Thank you. Your request is closed.": "شكراً. أُغلق طلبك.",
  "site/src/request_controls.Say.note_hint: The workshop and the other riders will see your answer and your note. It isn't a vote.": "سترى الورشة والمستخدمون الآخرون جوابك وملاحظتك. ولا يُحتسب الجواب صوتاً.",
  "site/src/request_controls.Say.send: Send my answer": "أرسل جوابي",
  "site/src/request_controls.Say.still_open: Thank you. Your request is still open.": "شكراً. ما زال طلبك مفتوحاً.",
  "site/src/request_controls.Say.while_open: The workshop sees your phone and your town until you close it.": "ترى الورشة هاتفك وبلدتك إلى أن تغلقه.",
  "site/src/request_controls.Say.who_sees: The workshop will see your phone and your town.": "سترى الورشة هاتفك وبلدتك.",
  "site/src/request_controls.Say.yours: Your request": "طلبك",
  "site/src/reset_screens.Say.back: Back": "رجوع",
  "site/src/reset_screens.Say.choose: Choose a password": "اختر كلمة مرور",
  "site/src/reset_screens.Say.forgot: Forgot your password?": "نسيت كلمة المرور؟",
  "site/src/reset_screens.Say.link_sent: If that address has an account, a link is on its way. We send at most one every ten minutes. If your invitation has expired, ask to be invited again.": "إن كان لهذا العنوان حساب فالرابط في طريقه إليه. نرسل رابطاً واحداً على الأكثر كل عشر دقائق. وإن انتهت صلاحية دعوتك فاطلب دعوة جديدة.",
  "site/src/reset_screens.Say.new_link: Get a new link": "اطلب رابطاً جديداً",
  "site/src/reset_screens.Say.password_set: Your password has been set.": "تم تعيين كلمة المرور.",
  "site/src/reset_screens.Say.send_link: Send a link": "أرسل رابطاً",
  "site/src/reset_screens.Say.set_password: Set password": "تعيين كلمة المرور",
  "site/src/reset_screens.Say.sign_in: Sign in with it": "سجّل الدخول بها",
  "site/src/said.Say.failed: It failed": "فشل",
  "site/src/said.Say.missing: Verdict missing": "لم يصلنا رأيهم",
  "site/src/said.Say.not_needed_by_me: I no longer need it": "لم أعد أحتاج إليه",
  "site/src/said.Say.not_needed_by_them: They no longer need it": "لم يعودوا يحتاجون إليه",
  "site/src/said.Say.not_reached_me: It hasn't reached me yet": "لم يصلني بعد",
  "site/src/said.Say.not_reached_them: It hasn't reached them": "لم يصلهم الحل",
  "site/src/said.Say.note: Anything to add? (optional)": "هل تريد إضافة شيء؟ (اختياري)",
  "site/src/said.Say.question: Did it work for you?": "هل نجح الحل معك؟",
  "site/src/said.Say.unanswered: No answer yet": "لا جواب بعد",
  "site/src/said.Say.worked: It worked": "نجح",
  "site/src/sign_in.Say.as_visitor: Continue as a visitor": "المتابعة كزائر",
  "site/src/sign_in.Say.back: Back": "رجوع",
  "site/src/sign_in.Say.code: Code": "الرمز",
  "site/src/sign_in.Say.code_sent: We've emailed you a code.": "أرسلنا رمزاً إلى بريدك.",
  "site/src/sign_in.Say.create_account: Create an account": "إنشاء حساب",
  "site/src/sign_in.Say.join: Join": "انضم",
  "site/src/sign_in.Say.maybe_created: Your account may have been created. If you can't sign in, try again.": "ربما أُنشئ حسابك. إن لم تستطع تسجيل الدخول فحاول مرة أخرى.",
  "site/src/sign_in.Say.session_ended: Your session has ended.": "انتهت جلستك.",
  "site/src/sign_in.Say.sign_in: Sign in": "تسجيل الدخول",
  "site/src/sign_in.Say.welcome: Welcome": "أهلاً وسهلاً",
  "site/src/solved_screen.Say.heading: Solved": "تم حلّها",
  "site/src/solved_screen.Say.lead: Riders say that these remedies work. If you have one of these problems, ask the workshop for its remedy.": "يقول المستخدمون إن هذه الحلول ناجحة. إن كانت عندك إحدى هذه المشكلات فاطلب حلّها من الورشة.",
  "site/src/solved_screen.Say.no_match: No solved problem has those words.": "لا توجد مشكلة محلولة بهذه الكلمات.",
  "site/src/solved_screen.Say.nothing_yet: Nothing has been solved yet. A problem comes here when two-thirds of its backers say that its remedy worked.": "لم تُحلّ أي مشكلة بعد. تظهر المشكلة هنا عندما يقول ثلثا داعميها إن حلّها نجح.",
  "site/src/solved_screen.Say.score: {worked} of {backers} said that it worked · {day}": "قال {worked} من {backers} إنه نجح · {day}",
  "site/src/solved_screen.Say.search: Search the solved problems": "ابحث في المشكلات المحلولة",
  "site/src/solved_screen.Say.still_needed: {riders, plural, =0 {No rider still needs it} one {# rider still needs it} other {# riders still need it}}": "{riders, plural, =0 {لم يعد أحد يحتاج إليه} one {ما زال مستخدم واحد يحتاج إليه} two {ما زال مستخدمان يحتاجان إليه} few {ما زال # مستخدمين يحتاجون إليه} many {ما زال # مستخدماً يحتاجون إليه} other {ما زال # مستخدم يحتاجون إليه}}",
  "site/src/stages.Say.come_back: Has this fault come back?": "هل عاد هذا العطل؟",
  "site/src/stages.Say.left_off: You back this problem, but you weren't a rider when the remedy was offered, so you aren't on its list.": "أنت تدعم هذه المشكلة، لكنك لم تكن من المستخدمين عند تقديم الحل، فلست في قائمته.",
  "site/src/stages.Say.list_is_fixed: Only the riders who backed this problem when the remedy was offered can say whether it worked. If it fails, the problem returns to the queue and any rider can back it.": "لا يحكم على الحل إلا من كان يدعم المشكلة عند تقديمه. فإن فشل عادت المشكلة إلى قائمة الانتظار وصار بإمكان أي مستخدم دعمها.",
  "site/src/stages.Say.place: {place, plural, =1 {It's first in the queue.} other {It's number # in the queue.}}": "{place, plural, =1 {هي الأولى في قائمة الانتظار.} other {ترتيبها # في قائمة الانتظار.}}",
  "site/src/stages.Say.post_again: Post it again": "انشره من جديد",
  "site/src/stages.Say.solved_on: Its backers voted it solved on {day}, when {worked} of {backers} said that the remedy worked.": "قرر داعموها أنها حُلّت في {day}، عندما قال {worked} من {backers} إن الحل نجح.",
  "site/src/stages.Say.still_open: Riders can back it until a remedy is offered. Then the list is fixed, and only those on it say whether the remedy worked.": "يمكن دعمها إلى أن يُقدَّم لها حل. عندها تُثبَّت قائمة الداعمين، وهم وحدهم يقولون إن كان الحل قد نجح.",
  "site/src/stages.Say.unbacked: Nobody backs this now, so the workshop won't take it up.": "لا أحد يدعمها الآن، فلن تعمل عليها الورشة.",
  "site/src/stages.Say.working: {name} has been working on it since {day}.": "قيد العمل لدى {name} منذ {day}.",
  "site/src/trial.Say.earlier: Earlier remedies": "حلول سابقة",
  "site/src/trial.Say.earlier_note: These verdicts don't count for any later remedy.": "لا تُحتسب هذه الآراء لأي حل لاحق.",
  "site/src/trial.Say.failed: Failed on {day}": "فشل في {day}",
  "site/src/trial.Say.offered: Offered by {name} on {day}": "قدّمه {name} في {day}",
  "site/src/trial.Say.out_of_reach: It can't reach two-thirds, as too few on its list are still riders. The workshop can withdraw it and offer again.": "لا يمكن أن يبلغ هذا الحل الثلثين، لأن من بقي من المستخدمين في قائمته لا يكفي. يمكن للورشة سحبه وتقديمه من جديد.",
  "site/src/trial.Say.remedy: Remedy {number}": "الحل رقم {number}",
  "site/src/trial.Say.requests: Requests": "الطلبات",
  "site/src/trial.Say.requests_note: Requests are outside the vote, so these answers don't count in it.": "الطلبات خارج التصويت، فلا تُحتسب فيه هذه الأجوبة.",
  "site/src/trial.Say.threshold: Two-thirds is {needed} of {backers}.": "الثلثان: {needed} من {backers}.",
  "site/src/trial.Say.to_fail: {count, plural, one {# more “it failed” sends it back to the queue.} other {# more “it failed” send it back to the queue.}}": "{count, plural, one {صوت «فشل» آخر يعيدها إلى الانتظار.} two {صوتا «فشل» آخران يعيدانها إلى الانتظار.} few {# أصوات «فشل» أخرى تعيدها إلى الانتظار.} many {# صوتاً آخر بـ«فشل» يعيدها إلى الانتظار.} other {# صوت «فشل» آخر يعيدها إلى الانتظار.}}",
  "site/src/trial.Say.to_go: {count, plural, one {# more “it worked” will solve it} other {# more “it worked” will solve it}}": "{count, plural, one {بقي صوت «نجح» واحد لتُحلّ} two {بقي صوتا «نجح» لتُحلّ} few {بقيت # أصوات «نجح» لتُحلّ} many {بقي # صوتاً بـ«نجح» لتُحلّ} other {بقي # صوت «نجح» لتُحلّ}}",
  "site/src/trial.Say.verdicts: What the backers say": "ماذا يقول الداعمون",
  "site/src/trial.Say.withdrawn: Withdrawn on {day}": "سُحب في {day}",
  "site/src/under_way.Say.empty_bench: The mechanics haven't taken anything up.": "لا يعمل الفنّيون على أي مشكلة الآن.",
  "site/src/under_way.Say.missing: Verdict missing: {names}": "ننتظر رأي: {names}",
  "site/src/under_way.Say.no_trials: No remedy is being tried right now.": "لا يوجد حل قيد التجربة الآن.",
  "site/src/under_way.Say.on_trial: Riders are trying a remedy": "حلول قيد التجربة",
  "site/src/under_way.Say.others: {count, plural, one {# other} other {# others}}": "{count, plural, one {شخص آخر} two {شخصان آخران} few {# أشخاص آخرين} many {# شخصاً آخر} other {# شخص آخر}}",
  "site/src/under_way.Say.taken_by: Taken up by {name}": "لدى {name}",
  "site/src/under_way.Say.unreached: {count, plural, one {It hasn't reached # backer.} other {It hasn't reached # backers.}}": "{count, plural, one {لم يصل الحل إلى داعم واحد.} two {لم يصل الحل إلى داعمَين.} few {لم يصل الحل إلى # داعمين.} many {لم يصل الحل إلى # داعماً.} other {لم يصل الحل إلى # داعم.}}",
  "site/src/verdict_form.Say.change: Change my verdict": "أغيّر رأيي",
  "site/src/verdict_form.Say.may_change: You can change it until the remedy is decided.": "يمكنك تغييره إلى أن تُحسم نتيجة الحل.",
  "site/src/verdict_form.Say.note_hint: The workshop and the other riders will see your verdict and your note.": "سترى الورشة والمستخدمون الآخرون رأيك وملاحظتك.",
  "site/src/verdict_form.Say.send: Send my verdict": "أرسل رأيي",
  "site/src/verdict_form.Say.thanks: Thank you. Your verdict has been counted.": "شكراً. تم احتساب رأيك.",
  "site/src/verdict_form.Say.yours: Your verdict": "رأيك",
  "site/src/welcome.Say.back: Back the problems that you share": "ادعم المشكلات التي تواجهك",
  "site/src/welcome.Say.back_detail: Front wheels that jam with sand, brakes that slip, a seat that sags.": "عجلات أمامية يعطّلها الرمل، فرامل تنزلق، مقعد يترهّل.",
  "site/src/welcome.Say.heading: Riders say when it's fixed": "أنتم من يقول: تمّ الإصلاح",
  "site/src/welcome.Say.judge: You say whether it worked": "وأنت تقول إن كان قد نجح",
  "site/src/welcome.Say.judge_detail: It's solved only when two-thirds of its backers agree. Mechanics can't close it.": "لا تُعدّ المشكلة محلولة إلا بموافقة ثلثي داعميها. ولا يستطيع الفنّيون إغلاقها.",
  "site/src/welcome.Say.lead: You know your wheelchair best. So you choose what the workshop works on, and you decide when it's done.": "أنت أدرى بكرسيك المتحرك. لذلك أنت تختار ما تعمل عليه الورشة، وأنت تقرر متى اكتمل.",
  "site/src/welcome.Say.repair: Mechanics take the most backed": "يبدأ الفنّيون بالأكثر دعماً",
  "site/src/welcome.Say.repair_detail: They work out a remedy, and offer it to everyone who backed the problem.": "يجدون حلاً، ويقدّمونه لكل من دعم المشكلة.",
  "site/src/welcome.Say.waiting: You've joined": "تم تسجيلك",
  "site/src/welcome.Say.waiting_detail: The workshop's coordinator confirms each rider, so that every vote is a real one. Tell the workshop that you've joined, and this page will open when they've confirmed you.": "يعتمد منسّق الورشة كل مستخدم، كي يكون كل صوت حقيقياً. أخبر الورشة أنك سجّلت، وستُفتح هذه الصفحة عند اعتمادك.",
  "site/src/wheel.Say.described: {worked} of {backers} say that it worked. It takes {needed}.": "يقول {worked} من {backers} إنه نجح. المطلوب {needed}.",
  "site/src/wheel.Say.of: of {backers}": "من {backers}",
  "site/src/words.Say.backers: {count, plural, =0 {No backers} one {# backer} other {# backers}}": "{count, plural, =0 {بلا داعمين} one {داعم واحد} two {داعمان} few {# داعمين} many {# داعماً} other {# داعم}}",
  "site/src/words.Say.brakes: Brakes": "الفرامل",
  "site/src/words.Say.coordinator: Coordinator": "منسّق",
  "site/src/words.Say.footrests: Footrests": "مسند القدمين",
  "site/src/words.Say.former_rider: {name} (no longer a rider)": "{name} (لم يعد من المستخدمين)",
  "site/src/words.Say.frame: Frame": "الهيكل",
  "site/src/words.Say.front_wheels: Front wheels": "العجلات الأمامية",
  "site/src/words.Say.mechanic: Mechanic": "فنّي",
  "site/src/words.Say.newcomer: Waiting to be confirmed": "بانتظار الاعتماد",
  "site/src/words.Say.other: Something else": "شيء آخر",
  "site/src/words.Say.rear_wheels: Rear wheels": "العجلات الخلفية",
  "site/src/words.Say.seat: Seat and back": "المقعد والظهر",
  "site/src/words.Say.you: {name} (you)": "{name} (أنت)",
  "site/src/your_turn.Say.answer: Answer": "أجيب",
  "site/src/your_turn.Say.describe: Describe a remedy": "اشرح الحل",
  "site/src/your_turn.Say.give_verdict: Give my verdict": "أعطي رأيي",
  "site/src/your_turn.Say.on_your_bench: On your bench": "قيد العمل لديك",
  "site/src/your_turn.Say.reached_yet: Has the remedy reached you yet?": "هل وصلك الحل؟",
  "site/src/your_turn.Say.verdict_missing: Your verdict is missing": "ننتظر رأيك",
  "site/src/your_turn.Say.you_asked: Your request is open": "طلبك مفتوح",
  "text: (what you haven't saved will be lost)": "(سيضيع ما لم تحفظه)",
  "text: A change made by the previous account may or may not have been saved.": "لا نعرف إن كان تغيير أجراه الحساب السابق قد حُفظ.",
  "text: A change wasn't kept, because its item has been closed, replaced or removed.": "لم يُحتفظ بأحد التغييرات لأن عنصره أُغلق أو استُبدل أو أُزيل.",
  "text: A password has to be 1 to 4,096 bytes.": "يجب أن يكون طول كلمة المرور من 1 إلى 4096 بايت.",
  "text: A remedy has been offered, so the list of backers is fixed for now.": "قُدّم حل لهذه المشكلة، فقائمة الداعمين مثبّتة حالياً.",
  "text: A service that this site needs isn't available. Please try again.": "إحدى الخدمات التي يحتاجها الموقع غير متاحة. حاول مرة أخرى.",
  "text: Another problem has as many backers and has waited longer, so it goes first.": "لمشكلة أخرى العدد نفسه من الداعمين وقد انتظرت أطول، فهي الأولى.",
  "text: Another problem has more backers, so it goes first.": "لمشكلة أخرى داعمون أكثر، فهي الأولى.",
  "text: Cancel": "إلغاء",
  "text: Choose one of the options.": "اختر أحد الخيارات.",
  "text: Describe the remedy, in up to 4,000 characters.": "اشرح الحل في 4000 حرف على الأكثر.",
  "text: Dismiss": "إغلاق",
  "text: Done": "تم",
  "text: Enter a name of up to 100 characters.": "أدخل اسماً من 100 حرف على الأكثر.",
  "text: It will keep trying.": "ستواصل المحاولة.",
  "text: Keep mine": "أبقِ نسختي",
  "text: Keep the note to 500 characters.": "اجعل الملاحظة 500 حرف على الأكثر.",
  "text: Keep the number to 30 characters.": "اجعل الرقم 30 خانة على الأكثر.",
  "text: Keep this to 100 characters.": "اكتب 100 حرف على الأكثر.",
  "text: Keep this to 2,000 characters.": "اكتب 2000 حرف على الأكثر.",
  "text: No remedy is being tried for this problem.": "لا يوجد حل قيد التجربة لهذه المشكلة.",
  "text: Nobody backs this problem any more.": "لم يعد أحد يدعم هذه المشكلة.",
  "text: Notifications": "الإشعارات",
  "text: OK": "حسناً",
  "text: Only a mechanic can do that.": "هذا للفنّيين وحدهم.",
  "text: Only a rider can do that, so nothing was changed.": "هذا لمستخدمي الكراسي وحدهم، فلم يتغيّر شيء.",
  "text: Only a rider can open or answer a request.": "مستخدمو الكراسي وحدهم يفتحون الطلبات ويجيبون عنها.",
  "text: Only its author can change a problem.": "لا يغيّر المشكلة إلا من نشرها.",
  "text: Only riders can post problems, back them and give verdicts.": "مستخدمو الكراسي وحدهم ينشرون المشكلات ويدعمونها ويحكمون على حلولها.",
  "text: Only the coordinator can do that.": "هذا للمنسّق وحده.",
  "text: Only those who backed this problem when the remedy was offered can judge it.": "لا يحكم على الحل إلا من كان يدعم المشكلة عند تقديمه.",
  "text: Part of it may have been done, so please check.": "ربما نُفّذ جزء منه، فتحقّق من ذلك.",
  "text: Part of this form may not have loaded. Continue anyway?": "ربما لم يُحمَّل جزء من هذا النموذج. هل تريد المتابعة؟",
  "text: Please sign in.": "يرجى تسجيل الدخول.",
  "text: Reload": "إعادة التحميل",
  "text: Say what goes wrong, in up to 100 characters.": "اذكر العطل في 100 حرف على الأكثر.",
  "text: Sign in again first.": "سجّل الدخول من جديد أولاً.",
  "text: Signing out. Please keep this page open while your changes are sent.": "جارٍ تسجيل الخروج. أبقِ الصفحة مفتوحة حتى تُرسل تغييراتك.",
  "text: Some changes haven't been saved. Sign out anyway?": "بعض التغييرات لم تُحفظ. هل تريد تسجيل الخروج؟",
  "text: Some of what you typed was missed while the form was busy. Please check the form before you send it.": "ضاع بعض ما كتبته أثناء انشغال النموذج. راجعه قبل إرساله.",
  "text: Someone else has backed this problem or worked on it, so it can't be changed.": "دعم شخص آخر هذه المشكلة أو عمل عليها، فلا يمكن تغييرها.",
  "text: Something on that list has changed since you saw it, so nothing was changed. Please check it and try again.": "لم تعد تلك القائمة كما رأيتها، فلم يُنفَّذ شيء منها ولم يتغيّر شيء. راجعها وحاول مرة أخرى.",
  "text: Something wasn't saved, because you were being signed in or out. Please try again.": "لم يُحفظ شيء ما لأنك كنت تسجّل الدخول أو الخروج. حاول مرة أخرى.",
  "text: Something went wrong.": "حدث خطأ ما.",
  "text: That account has been disabled.": "هذا الحساب معطّل.",
  "text: That account may be in use, so it can't be withdrawn.": "قد يكون هذا الحساب قيد الاستخدام، فلا يمكن سحب دعوته.",
  "text: That account needs a code to sign in, and this page can't take one.": "يحتاج هذا الحساب إلى رمز لتسجيل الدخول، ولا يمكن إدخاله في هذه الصفحة.",
  "text: That changed just as you pressed it, so nothing was done. Please check it and press again.": "تغيّر ذلك لحظة ضغطك عليه، فلم يُنفَّذ شيء. راجعه واضغط مرة أخرى.",
  "text: That code is wrong or has expired.": "الرمز خاطئ أو انتهت صلاحيته.",
  "text: That didn't get through, and wasn't saved. Please try again.": "لم يصل ذلك ولم يُحفظ. حاول مرة أخرى.",
  "text: That didn't go through, because this has changed since you saw it. Please check it and try again.": "لم يتم ذلك لأن هذا تغيّر منذ رأيته. راجعه وحاول مرة أخرى.",
  "text: That email address already has an account. If it's yours, sign in.": "لهذا البريد حساب بالفعل. إن كان بريدك فسجّل الدخول.",
  "text: That isn't a valid email address.": "هذا ليس بريداً إلكترونياً صالحاً.",
  "text: That isn't a valid name or email address.": "هذا ليس اسماً أو بريداً إلكترونياً صالحاً.",
  "text: That isn't your current password.": "هذه ليست كلمة مرورك الحالية.",
  "text: That isn't your password.": "هذه ليست كلمة مرورك.",
  "text: That name or email address already has an account.": "لهذا الاسم أو البريد حساب بالفعل.",
  "text: That name or email address already has an account. If it's yours, sign in.": "لهذا الاسم أو البريد حساب بالفعل. إن كان لك فسجّل الدخول.",
  "text: That password is too common.": "كلمة المرور هذه شائعة جداً.",
  "text: That remedy is no longer being tried, so nothing was changed.": "لم يعد ذلك الحل قيد التجربة، فلم يتغيّر شيء.",
  "text: That rider has no mark to undo.": "لم يُسجَّل تركيب لهذا المستخدم حتى تتراجع عنه.",
  "text: That rider is already marked as fitted.": "سبق أن سُجّل تركيب الحل لهذا المستخدم.",
  "text: That rider isn't in Follow up any more.": "لم يعد هذا المستخدم في قائمة المتابعة.",
  "text: That was saved, but the server's reply was lost. Please reload the page.": "تم الحفظ، لكن ردّ الخادم ضاع. أعد تحميل الصفحة.",
  "text: That was saved, but this page couldn't be brought up to date. {reason}": "تم الحفظ، لكن تعذّر تحديث هذه الصفحة. {reason}",
  "text: That was saved, but this page is out of date. Please reload it.": "تم الحفظ، لكن هذه الصفحة قديمة. أعد تحميلها.",
  "text: That was the same as your earlier try, so it's been saved only once.": "هذه مثل محاولتك السابقة، فحُفظت مرة واحدة فقط.",
  "text: That wasn't saved, because the server can't be reached. Please try again.": "لم يُحفظ ذلك لتعذّر الوصول إلى الخادم. حاول مرة أخرى.",
  "text: That wasn't saved, because this has changed since you opened it. Please check it and try again.": "لم يُحفظ ذلك لأن هذا تغيّر منذ فتحته. راجعه وحاول مرة أخرى.",
  "text: That's another mechanic's work.": "هذا عمل فنّي آخر.",
  "text: That's only for the workshop's staff.": "هذا للعاملين في الورشة وحدهم.",
  "text: The change that this page was checking on was saved after all.": "تبيّن أن التغيير الذي كانت الصفحة تتحقق منه قد حُفظ.",
  "text: The form was busy, so it didn't take what you typed: “{text}”": "كان النموذج مشغولاً فلم يستقبل ما كتبته: «{text}»",
  "text: The form was busy, so your last press didn't count.": "كان النموذج مشغولاً فلم تُحتسب ضغطتك الأخيرة.",
  "text: The password can't be the name that you sign in with.": "لا يجوز أن تكون كلمة المرور هي اسم الدخول.",
  "text: The password is too long. It can be at most {count} bytes.": "كلمة المرور طويلة جداً. الحد الأقصى {count} بايت.",
  "text: The password is too long. It can have at most {count} characters.": "كلمة المرور طويلة جداً. الحد الأقصى لعدد الأحرف {count}.",
  "text: The password is too short. It needs at least {count} characters.": "كلمة المرور قصيرة جداً. الحد الأدنى لعدد الأحرف {count}.",
  "text: The server can't be reached. Please try again.": "تعذّر الوصول إلى الخادم. حاول مرة أخرى.",
  "text: The server didn't answer. Please try again.": "لم يُجب الخادم. حاول مرة أخرى.",
  "text: The server isn't answering, so your change may not have been saved. This page will keep checking.": "الخادم لا يجيب، فربما لم يُحفظ تغييرك. ستواصل الصفحة التحقق.",
  "text: The server refused that.": "رفض الخادم ذلك.",
  "text: The server refused to sign you out, so you may still be signed in.": "رفض الخادم تسجيل خروجك، فربما ما زلت مسجّلاً.",
  "text: The workshop's coordinator hasn't confirmed your account yet.": "لم يعتمد منسّق الورشة حسابك بعد.",
  "text: There have been too many attempts. Try again later.": "المحاولات كثيرة. حاول لاحقاً.",
  "text: There have been too many tries. Please wait a while, and try again.": "المحاولات كثيرة. انتظر قليلاً ثم حاول مرة أخرى.",
  "text: There's no such problem. Its author may have deleted it.": "هذه المشكلة غير موجودة. ربما حذفها من نشرها.",
  "text: There's nothing at this address.": "لا يوجد شيء في هذا العنوان.",
  "text: There's nothing here.": "لا يوجد شيء هنا.",
  "text: This browser is too old for this page, so parts of it may not work.": "هذا المتصفح قديم، فقد لا تعمل أجزاء من الصفحة.",
  "text: This changed to “{text}” while you were editing.": "تغيّر هذا إلى «{text}» أثناء تعديلك.",
  "text: This changed while you were editing.": "تغيّر هذا أثناء تعديلك.",
  "text: This form hasn't finished loading. Please try again.": "لم يكتمل تحميل هذا النموذج. حاول مرة أخرى.",
  "text: This is required.": "هذا الحقل مطلوب.",
  "text: This isn't valid.": "هذه القيمة غير صالحة.",
  "text: This link has been used or has expired.": "استُخدم هذا الرابط أو انتهت صلاحيته.",
  "text: This may or may not have been saved. Please check.": "لا نعرف إن كان هذا قد حُفظ. تحقّق من ذلك.",
  "text: This page changed as it loaded, so nothing was done. Please try again.": "تغيّرت الصفحة أثناء تحميلها، فلم يُنفَّذ شيء. حاول مرة أخرى.",
  "text: This page changed before you could answer “{text}”": "تغيّرت هذه الصفحة قبل أن تجيب عن «{text}»",
  "text: This page couldn't be brought up to date. It will keep trying.": "تعذّر تحديث هذه الصفحة. ستواصل المحاولة.",
  "text: This page did not load fully.": "لم يكتمل تحميل هذه الصفحة.",
  "text: This page has changed, and your text may not have been saved. You had typed: “{text}”": "تغيّرت هذه الصفحة، وربما لم يُحفظ نصّك. كنت قد كتبت: «{text}»",
  "text: This page is out of date. Please reload it.": "هذه الصفحة قديمة. أعد تحميلها.",
  "text: This problem has already been solved.": "حُلّت هذه المشكلة بالفعل.",
  "text: This problem has already been taken up.": "بدأ العمل على هذه المشكلة بالفعل.",
  "text: This problem isn't on the bench any more.": "لم تعد هذه المشكلة قيد العمل.",
  "text: This site can't send email yet.": "لا يستطيع هذا الموقع إرسال البريد بعد.",
  "text: This site has no room to save that. Please try again later.": "لا مساحة في الموقع لحفظ ذلك. حاول لاحقاً.",
  "text: Those details don't match an account.": "هذه البيانات لا تطابق أي حساب.",
  "text: Use theirs": "استخدم نسختهم",
  "text: Waiting for the server. Please keep this page open.": "بانتظار الخادم. أبقِ هذه الصفحة مفتوحة.",
  "text: What you had typed here has been put back.": "أُعيد ما كنت قد كتبته هنا.",
  "text: You already have a problem on your bench. Offer its remedy or put it back first.": "لديك مشكلة قيد العمل. قدّم حلّها أو أعدها إلى قائمة الانتظار أولاً.",
  "text: You can't judge your own remedy.": "لا يمكنك الحكم على حلّك.",
  "text: You don't have enough storage left for that.": "لم تبقَ لديك مساحة كافية لذلك.",
  "text: You don't have permission to do that.": "ليست لديك صلاحية للقيام بذلك.",
  "text: You have no open request for this remedy.": "ليس لديك طلب مفتوح لهذا الحل.",
  "text: You have too many unsolved problems to post another. Delete one, or wait until one is solved.": "نشرت مشكلات كثيرة لم تُحلّ بعد، فلا يمكنك نشر أخرى. احذف إحداها، أو انتظر حتى تُحلّ واحدة منها.",
  "text: You sign in with your organization's account, so you can't add another way to sign in.": "تسجّل الدخول بحساب مؤسستك، فلا يمكنك إضافة طريقة أخرى.",
  "text: You're on this remedy's list, so give your verdict instead.": "أنت في قائمة هذا الحل، فأعطِ رأيك فيه بدلاً من طلبه.",
  "text: You're signed in now. Please try again.": "سُجّل دخولك الآن. حاول مرة أخرى.",
  "text: You're signed out on this device. Waiting for the server.": "سُجّل خروجك على هذا الجهاز. بانتظار الخادم.",
  "text: You've already asked for this remedy.": "سبق أن طلبت هذا الحل.",
  "text: You've already been invited. To choose a password, open the link in your invitation. If that's lost or has expired, ask to be invited again.": "سبق أن دُعيت. لاختيار كلمة مرور افتح الرابط في دعوتك، وإن ضاع أو انتهت صلاحيته فاطلب دعوة جديدة.",
  "text: Your account has been created. Please sign in.": "أُنشئ حسابك. يرجى تسجيل الدخول.",
  "text: Your earlier try may have been saved, so this one wasn't sent. Please check, and try again if you still need to.": "ربما حُفظت محاولتك السابقة، فلم تُرسل هذه. تحقّق، وحاول مرة أخرى إن لزم.",
  "text: Your earlier try was saved, so this one wasn't sent. Please check.": "حُفظت محاولتك السابقة، فلم تُرسل هذه. تحقّق من ذلك.",
  "text: Your last change may not have been saved before you left. Please check.": "ربما لم يُحفظ آخر تغيير قبل مغادرتك. تحقّق من ذلك.",
  "text: Your last change wasn't saved before you left.": "لم يُحفظ آخر تغيير قبل مغادرتك.",
  "text: the request is too large": "ما أرسلته أكبر من المسموح.",
  "text: {reason} An earlier try may have been saved, so please check.": "{reason} ربما حُفظت محاولة سابقة، فتحقّق من ذلك."
}
